// Plans that were worked out by hand. Plans are compared with the model in fit.tests,
// designs.tests, slips.tests and limits.tests.
import ./frame { Butt, Stock }
import ./samples { rear_of }

test "the square frame's lengths are the ones worked out by hand" {
  [shell, head, seat, down, top] = pieces(samples.square()) else panic("it has five tubes")
  expect shell.tip_to_tip() == 68 and head.tip_to_tip() == 150

  // 420 - 20, and 420 - sqrt(20² - 13.7²).
  expect seat.between_base_lines == 400 and seat.tip_to_tip() == 405.429
  expect seat.between_cuts(:left) == 400 and seat.between_cuts(:front) == 405.429

  // 500 - 29.8 - 10.95, and 500 - 12.761 - 34.425.
  expect down.between_cuts(:top) == 459.25 and down.between_cuts(:bottom) == 452.814

  // 400 - 14.3 - 18, and 400 - sqrt(14.3² - 13.8²) - sqrt(18² - 13.8²).
  expect top.between_cuts(:top) == 367.7 and top.between_cuts(:right) == 384.695
}

test "swapping two tubes in the order moves the notch from one to the other" {
  var frame = samples.square()
  usual = pieces(frame)
  expect usual[2].tube == :seat_tube and usual[2].miter.start?.touches == [Tube.shell]
  expect usual[3].tube == :down_tube and usual[3].miter.start?.touches == [Tube.shell, :seat_tube]

  frame.order.swap(2, 3)
  swapped = pieces(frame)
  expect swapped[2].tube == :down_tube and swapped[2].miter.start?.touches == [Tube.shell]
  expect swapped[3].tube == :seat_tube
    and swapped[3].miter.start?.touches == [Tube.shell, :down_tube]
}

fn square_with_butted_top_tube() -> Frame {
  var frame = samples.square()
  butts: List<Butt> = [Butt { at: :front, length: 50, wall: 1.3 }]
  frame.top_tube.tubing.stock = Stock { length: 400, butts }
  frame
}

test "a butted end is traced for its thicker wall, and its butt is measured from the deepest point" {
  top = pieces(square_with_butted_top_tube())[4]

  // 14.3 - sqrt(14.3² - 13.8²) as before, but 18 - sqrt(18² - 13²).
  expect top.depth(:start) == 10.552 and top.depth(:finish) == 5.55
  expect top.trim == Trim {
    sawn_off: PerEnd { start: 16.198, finish: 0 },
    butt_left: PerEnd { start: none, finish: 44.45 },
  }
}

test "a deeper cut at a crowded joint can leave too little of a butt" {
  var frame = square_with_butted_top_tube()
  frame.top_tube.below_head_tube_top = 100
  expect pieces(frame) fails UnfitStock {
    tube: :top_tube,
    reason: :too_little_butt(:finish, _),
    ..,
  }
}

test "the two chainstays are mirror images" {
  road = pieces(samples.road())
  (left, right) = (road[5], road[6])
  expect left.between_cuts(:top) == right.between_cuts(:top)
  expect left.between_cuts(:left) == right.between_cuts(:right)
  expect left.between_cuts(:left) != left.between_cuts(:right)
}

test "where the seatstays overlap, the second is cut to fit the first" {
  var frame = samples.road()
  rear_of(edit frame).seatstays.offset = 3
  road = pieces(frame)
  expect road[7].miter.finish?.touches == [Tube.seat_tube]
  expect road[8].miter.finish?.touches == [Tube.seat_tube, :left_seatstay]
}
