import ./frame { Oval }
import ./mm { Mm }
import ./samples { rear_of }

fn center_lengths(frame: Frame) -> List<Mm> {
  layout = Layout.of(frame)
  frame.tubes().map(tube => mm.nearest(layout.center_line(tube).length))
}

test "the square frame has the lengths worked out by hand" {
  expect center_lengths(samples.square()) == [68, 150, 420, 500, 400]
}

test "the road frame's tubes lean back" {
  // The head tube's joints are at (392.309, 536.092) and (417.161, 454.806), and the top tube's
  // other end is at (-143.428, 484.204). The axle is at (-409.054, 70), and the seatstays meet the
  // seat tube at (-140.588, 474.616).
  expect center_lengths(samples.road())
    == [68, 150, 540, 617.148, 538.244, 387.767, 387.767, 459.522, 459.522]
}

test "the top tube may meet the head tube where the down tube does, but no lower" {
  var frame = samples.square()
  frame.top_tube.below_head_tube_top = 110
  expect Layout.of(frame) succeeds

  frame.top_tube.below_head_tube_top = 110.001
  expect Layout.of(frame) fails :tubes_cross
}

test "a tube whose two joints are in one place is refused" {
  var frame = samples.square()
  frame.head_tube.angle = 135.0
  frame.stack = 100
  frame.reach = 100
  frame.down_tube.above_head_tube_bottom = 8.579
  expect Layout.of(frame) fails :no_length(:down_tube)
}

test "a tube may be as wide as its host, but no wider" {
  var frame = samples.road()
  frame.down_tube.tubing.diameter = 36
  expect Layout.of(frame) succeeds

  frame.down_tube.tubing.diameter = 36.001
  expect Layout.of(frame) fails :too_wide(:down_tube, :head_tube)
}

test "a dropped top tube is refused once it reaches the tubes at the shell" {
  var frame = samples.square()
  frame.top_tube.below_seat_tube_top = 320
  expect Layout.of(frame) succeeds

  frame.top_tube.below_seat_tube_top = 385
  expect Layout.of(frame) fails :collision(:down_tube, :top_tube)
}

test "a seatstay's offset counts toward its width" {
  var frame = samples.road()
  rear_of(edit frame).seatstays.offset = 6.3
  expect Layout.of(frame) succeeds

  rear_of(edit frame).seatstays.offset = 6.301
  expect Layout.of(frame) fails :too_wide(:left_seatstay, :seat_tube)
}

test "a dropout has to keep its two stays apart, and leave them some length" {
  expect Layout.of(samples.road_with_dropouts(10)) fails :collision(:left_chainstay, :left_seatstay)

  var frame = samples.road()
  rear_of(edit frame).chainstays.dropout = 418
  expect Layout.of(frame) fails :no_length(:left_chainstay)
}

test "a dropout need only be long enough for the stays' square ends to clear" {
  // The stays are 65.6 degrees apart, with a sine of 0.9107 and a cosine of 0.4130. The chainstay's
  // rim is the last to touch, and leaves the seatstay's side at (8 + 11.1 * 0.4130) / 0.9107.
  dropout = each(Mm(13.81), 13.83, 17)
  frame = samples.road_with_dropouts(dropout)
  if dropout > 13.82 {
    expect Layout.of(frame) succeeds
  } else {
    expect Layout.of(frame) fails :collision(:left_chainstay, :left_seatstay)
  }
}

test "an oval's width is how tall it is on the shell, and how wide it is on an upright" {
  extra = each(Mm(0), 0.001)
  var frame = samples.road()
  frame.down_tube.tubing.ovals = [Oval { at: :rear, tall: 40 + extra, wide: 50 }]
  if extra == 0 { expect Layout.of(frame) succeeds }
  if extra > 0 { expect Layout.of(frame) fails :too_wide(:down_tube, :shell) }

  frame.down_tube.tubing.ovals = [Oval { at: :front, tall: 50, wide: 36 + extra }]
  frame.down_tube.tubing.diameter = 38
  if extra == 0 { expect Layout.of(frame) succeeds }
  if extra > 0 {
    expect Layout.of(frame) fails :too_wide(:down_tube, :head_tube)
  }
}

test "a splayed seatstay turns some of its oval's height across the seat tube" {
  // The way across is 0.1018 along the stay's tall axis and 0.9948 along its wide one. So 24 by 12
  // reaches hypot(12 * 0.1018, 6 * 0.9948), or 6.093, which leaves 8.207 of 14.3 for the offset.
  offset = each(Mm(8.2), 8.21)
  var frame = samples.road()
  edit rear = rear_of(edit frame)
  rear.seatstays.offset = offset
  rear.seatstays.tubing.ovals = [Oval { at: :top, tall: 24, wide: 12 }]
  if offset < 8.207 {
    expect Layout.of(frame) succeeds
  } else {
    expect Layout.of(frame) fails :too_wide(:left_seatstay, :seat_tube)
  }
}

test "each half of a tube collides by its own shape" {
  // Chainstays that were 22.2 all along would collide with the seatstays at this dropout.
  var tapered = samples.road_with_dropouts(13)
  edit tubing = rear_of(edit tapered).chainstays.tubing
  tubing.diameter = 12.5
  tubing.ovals = [Oval { at: :front, tall: 30, wide: 22.2 }]
  expect Layout.of(tapered) succeeds

  // The top tube starts 48 * 0.8 from the down tube's center line, so 22.5 from its side.
  var frame = samples.square()
  frame.top_tube.below_seat_tube_top = 372
  expect Layout.of(frame) succeeds

  frame.top_tube.tubing.ovals = [Oval { at: :rear, tall: 50, wide: 20 }]
  expect Layout.of(frame) fails :collision(:down_tube, :top_tube)
}

test "a tip that's beyond the middle of its joint collides too" {
  // At 64 tall, the top tube clears the down tube by 0.12 at the middle of its joint. But its tip
  // is 7.6 farther on, and the two close in by 0.039 in each millimeter.
  var frame = samples.square()
  frame.top_tube.below_seat_tube_top = 360
  frame.top_tube.tubing.ovals = [Oval { at: :rear, tall: 63.4, wide: 20 }]
  expect Layout.of(frame) succeeds

  frame.top_tube.tubing.ovals = [Oval { at: :rear, tall: 64, wide: 20 }]
  expect Layout.of(frame) fails :collision(:down_tube, :top_tube)
}

test "ovals that overlap all the way to their tubes' middles collide" {
  // The stays are parallel and 40 apart. Each oval clears the other stay's round half.
  wide = each(Mm(39.999), 40)
  var frame = samples.road()
  edit rear = rear_of(edit frame)
  rear.spacing = 40
  rear.chainstays.tubing.ovals = [Oval { at: :front, tall: 22, wide }]
  if wide < 40 {
    expect Layout.of(frame) succeeds
  } else {
    expect Layout.of(frame) fails :collision(:left_chainstay, :right_chainstay)
  }
}
