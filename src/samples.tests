// Frames that several modules' tests start from.
import ./frame { Frame }

pub const road_json: Str = embed "../examples/road.json"
pub const oval_chainstays_json: Str = embed "../examples/oval_chainstays.json"

pub fn road() -> Frame {
  frame.read(road_json) catch e { panic("the example is valid: {e}") }
}

// The road frame's file, with one piece of it changed.
pub fn road_json_with(piece: Str, replacement: Str) -> Text {
  require road_json.count(piece) == 1

  road_json.replace(piece, replacement)
}

// A frame that's easy to work out by hand. Its seat tube and head tube are vertical, its top tube
// is level and 400 long, and its down tube is the long side of a 3-4-5 triangle. It has no stays
// and no butts.
pub fn square() -> Frame {
  var sample = road()
  sample.rear = none
  sample.order.truncate(5)
  sample.reach = 400
  sample.stack = 410
  sample.head_tube.angle = 90.0
  sample.seat_tube.angle = 90.0
  sample.seat_tube.length = 420
  sample.seat_tube.tubing.stock = none
  sample.down_tube.tubing.stock = none
  sample.top_tube.tubing.stock = none
  sample
}
