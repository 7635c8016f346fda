const usual: List<Tube> = [:shell, :head_tube, :seat_tube, :down_tube, :top_tube]
const unusual: List<Tube> = [:head_tube, :shell, :down_tube, :seat_tube, :top_tube]

test "the later tube at the shell is cut to fit the earlier one" {
  expect cut_to_fit(usual, :seat_tube, :start) == [:shell]
  expect cut_to_fit(usual, :down_tube, :start) == [:shell, :seat_tube]

  expect cut_to_fit(unusual, :down_tube, :start) == [:shell]
  expect cut_to_fit(unusual, :seat_tube, :start) == [:shell, :down_tube]
}

test "an end is cut only for the tubes of its own joint" {
  expect cut_to_fit(usual, :top_tube, :start) == [:seat_tube]
  expect cut_to_fit(usual, :top_tube, :finish) == [:head_tube, :down_tube]
  expect cut_to_fit(usual, :seat_tube, :finish) == []
}

test "an order has each of the frame's tubes once" {
  expect check_order(usual, usual) succeeds
  expect check_order(unusual, usual) succeeds
  expect check_order([], usual) fails :missing(:shell)
  expect check_order(usual[..4], usual) fails :missing(:top_tube)
  expect check_order(usual + [:seat_tube], usual) fails :repeated(:seat_tube)
  expect check_order(usual, usual[..4]) fails :not_in_frame(:top_tube)
}

test "a tube can't come before one that it ends on" {
  expect check_order(
    [:shell, :head_tube, :top_tube, :seat_tube, :down_tube],
    usual,
  ) fails :before_host(:top_tube, :seat_tube)
  expect check_order(
    [:shell, :seat_tube, :down_tube, :head_tube, :top_tube],
    usual,
  ) fails :before_host(:down_tube, :head_tube)
}
