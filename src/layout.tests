import ./mm { Mm }
import ./samples

fn center_lengths(frame: Frame) -> List<Mm> {
  layout = Layout.of(frame)
  frame.tubes().map(tube => mm.nearest(layout.cylinder(tube).length))
}

test "the square frame has the lengths worked out by hand" {
  expect center_lengths(samples.square()) == [68, 150, 420, 500, 400]
}

test "the road frame's tubes lean back" {
  // The head tube's joints are at (392.309, 536.092) and (417.161, 454.806), and the top tube's
  // other end is at (-143.428, 484.204). The axle is at (-409.054, 70), and the seatstays meet the
  // seat tube at (-140.588, 474.616).
  expect center_lengths(samples.road())
    == [68, 150, 540, 617.148, 538.244, 387.767, 387.767, 459.522, 459.522]
}

test "the top tube may meet the head tube where the down tube does, but no lower" {
  var frame = samples.square()
  frame.top_tube.below_head_tube_top = 110
  expect Layout.of(frame) succeeds

  frame.top_tube.below_head_tube_top = 110.001
  expect Layout.of(frame) fails :tubes_cross
}

test "a tube whose two joints are in one place is refused" {
  var frame = samples.square()
  frame.head_tube.angle = 135.0
  frame.stack = 100
  frame.reach = 100
  frame.down_tube.above_head_tube_bottom = 8.579
  expect Layout.of(frame) fails :no_length(:down_tube)
}

test "a tube may be as wide as its host, but no wider" {
  var frame = samples.road()
  frame.down_tube.tubing.diameter = 36
  expect Layout.of(frame) succeeds

  frame.down_tube.tubing.diameter = 36.001
  expect Layout.of(frame) fails :too_wide(:down_tube, :head_tube)
}

test "a dropped top tube is refused once it reaches the tubes at the shell" {
  var frame = samples.square()
  frame.top_tube.below_seat_tube_top = 320
  expect Layout.of(frame) succeeds

  frame.top_tube.below_seat_tube_top = 385
  expect Layout.of(frame) fails :collision(:down_tube, :top_tube)
}

fn road_with_rear(change: fn(edit Rear)) -> Frame {
  var frame = samples.road()
  if edit frame.rear is some(rear) { change(edit rear) }
  frame
}

test "a seatstay's offset counts toward its width" {
  expect Layout.of(road_with_rear(rear => rear.seatstays.offset = 6.3)) succeeds
  expect Layout.of(road_with_rear(rear => rear.seatstays.offset = 6.301)) fails :too_wide(
    :left_seatstay, :seat_tube,
  )
}

test "a dropout has to keep its two stays apart, and leave them some length" {
  expect Layout.of(road_with_rear(rear => {
    rear.seatstays.dropout = 10
    rear.chainstays.dropout = 10
  })) fails :collision(:left_chainstay, :left_seatstay)

  expect Layout.of(road_with_rear(rear => rear.chainstays.dropout = 418)) fails :no_length(
    :left_chainstay
  )
}

test "a dropout need only be long enough for the stays' square ends to clear" {
  // The stays are 65.6 degrees apart, with a sine of 0.9107 and a cosine of 0.4130. The chainstay's
  // rim is the last to touch, and leaves the seatstay's side at (8 + 11.1 * 0.4130) / 0.9107.
  dropout = each(Mm(13.81), 13.83, 17)
  frame = road_with_rear(rear => {
    rear.seatstays.dropout = dropout
    rear.chainstays.dropout = dropout
  })

  if dropout > 13.82 {
    expect Layout.of(frame) succeeds
  } else {
    expect Layout.of(frame) fails :collision(:left_chainstay, :left_seatstay)
  }
}
