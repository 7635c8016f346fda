// Frames that several modules' tests start from.
import ./frame { Frame }

pub const road_json: Str = embed "../examples/road.json"

pub fn road() -> Frame {
  frame.read(road_json) catch e { panic("the example is valid: {e}") }
}

// The road frame's file, with one piece of it changed.
pub fn road_json_with(piece: Str, replacement: Str) -> Text {
  require road_json.count(piece) == 1

  road_json.replace(piece, replacement)
}
