import ./samples

test "the square frame's lengths are the ones worked out by hand" {
  [shell, head, seat, down, top] = pieces(samples.square()) else panic("it has five tubes")
  expect shell.tip_to_tip() == 68 and head.tip_to_tip() == 150

  // 420 - 20, and 420 - sqrt(20² - 13.7²).
  expect seat.between_base_lines == 400 and seat.tip_to_tip() == 405.429
  expect seat.between_cuts(:left) == 400 and seat.between_cuts(:front) == 405.429

  // 500 - 29.8 - 10.95, and 500 - 12.761 - 34.425.
  expect down.between_cuts(:top) == 459.25 and down.between_cuts(:bottom) == 452.814

  // 400 - 14.3 - 18, and 400 - sqrt(14.3² - 13.8²) - sqrt(18² - 13.8²).
  expect top.between_cuts(:top) == 367.7 and top.between_cuts(:right) == 384.695
}

test "swapping two tubes in the order moves the notch from one to the other" {
  var frame = samples.square()
  usual = pieces(frame)
  expect usual[2].tube == :seat_tube and usual[2].start?.touches == [:shell]
  expect usual[3].tube == :down_tube and usual[3].start?.touches == [:shell, :seat_tube]

  frame.order.swap(2, 3)
  swapped = pieces(frame)
  expect swapped[2].tube == :down_tube and swapped[2].start?.touches == [:shell]
  expect swapped[3].tube == :seat_tube and swapped[3].start?.touches == [:shell, :down_tube]
}
