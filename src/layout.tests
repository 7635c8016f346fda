import ./mm { Mm }
import ./samples

fn center_lengths(frame: Frame) -> List<Mm> {
  layout = Layout.of(frame)
  frame.tubes().map(tube => mm.nearest(layout.cylinder(tube).length))
}

test "the square frame has the lengths worked out by hand" {
  expect center_lengths(samples.square()) == [68, 150, 420, 500, 400]
}

test "the road frame's tubes lean back" {
  // The head tube's joints are at (392.309, 536.092) and (417.161, 454.806), and the top tube's
  // other end is at (-143.428, 484.204).
  expect center_lengths(samples.road()) == [68, 150, 540, 617.148, 538.244]
}

test "the top tube may meet the head tube where the down tube does, but no lower" {
  var frame = samples.square()
  frame.top_tube.below_head_tube_top = 110
  expect Layout.of(frame) succeeds

  frame.top_tube.below_head_tube_top = 110.001
  expect Layout.of(frame) fails :tubes_cross
}

test "a tube whose two joints are in one place is refused" {
  var frame = samples.square()
  frame.head_tube.angle = 135.0
  frame.stack = 100
  frame.reach = 100
  frame.down_tube.above_head_tube_bottom = 8.579
  expect Layout.of(frame) fails :no_length(:down_tube)
}

test "a tube may be as wide as its host, but no wider" {
  var frame = samples.road()
  frame.down_tube.tubing.diameter = 36
  expect Layout.of(frame) succeeds

  frame.down_tube.tubing.diameter = 36.001
  expect Layout.of(frame) fails :too_wide(:down_tube, :head_tube)
}

test "a dropped top tube is refused once it reaches the tubes at the shell" {
  var frame = samples.square()
  frame.top_tube.below_seat_tube_top = 320
  expect Layout.of(frame) succeeds

  frame.top_tube.below_seat_tube_top = 385
  expect Layout.of(frame) fails :collision(:down_tube, :top_tube)
}
