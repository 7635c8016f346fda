// Frames that several modules' tests start from, and the ways to change one.
import ./frame { Frame, Oval, Rear, Tubing }
import ./mm { Mm }
import ./parts { Tube }

pub const road_json: Str = embed "../examples/road.json"
pub const oval_chainstays_json: Str = embed "../examples/oval_chainstays.json"

pub fn road() -> Frame {
  frame.read(road_json) catch e { panic("the example is valid: {e}") }
}

// The road frame's file, with one piece of it changed.
pub fn road_json_with(piece: Str, replacement: Str) -> Text {
  require road_json.count(piece) == 1

  road_json.replace(piece, replacement)
}

pub fn rear_of(edit design: Frame) -> edit Rear { design.rear else panic("the frame has stays") }

// The left and right stays share their tubing.
pub fn tubing_of(edit design: Frame, tube: Tube) -> edit Tubing {
  match tube {
    :shell => design.shell.tubing
    :head_tube => design.head_tube.tubing
    :seat_tube => design.seat_tube.tubing
    :down_tube => design.down_tube.tubing
    :top_tube => design.top_tube.tubing
    :left_chainstay | :right_chainstay => rear_of(edit design).chainstays.tubing
    :left_seatstay | :right_seatstay => rear_of(edit design).seatstays.tubing
  }
}

pub fn without_stays(take design: Frame) -> Frame {
  design.rear = none
  tubes = design.tubes()
  design.order.retain(tube => tubes.has(tube))
  design
}

fn without_stock(take design: Frame) -> Frame {
  design.seat_tube.tubing.stock = none
  design.down_tube.tubing.stock = none
  design.top_tube.tubing.stock = none
  design
}

pub fn main_triangle() -> Frame { without_stays(road()) }

// With no stock, a tube can be any length. The looser tolerance keeps the model quick.
pub fn road_without_stock() -> Frame { Frame { ..without_stock(road()), tolerance: 0.4 } }

pub fn road_with_dropouts(dropout: Mm) -> Frame {
  var sample = road()
  edit rear = rear_of(edit sample)
  rear.seatstays.dropout = dropout
  rear.chainstays.dropout = dropout
  sample
}

// The road frame as the owner's own plans have it. Its top tube meets the seat tube 5 higher, and
// its tolerance is so loose that a template has only its marks.
pub fn owners_road() -> Frame {
  var sample = road()
  sample.tolerance = 50
  sample.top_tube.below_seat_tube_top = 30
  sample
}

// The chainstays are oval at the shell, and the seatstays taper.
pub fn oval_stays() -> Frame {
  var sample = owners_road()
  edit rear = rear_of(edit sample)
  rear.chainstays.dropout = 13
  rear.chainstays.tubing = Tubing {
    diameter: 12.5,
    wall: 0.8,
    ovals: [Oval { at: :front, tall: 30, wide: 17 }],
  }

  rear.seatstays.dropout = 13
  rear.seatstays.tubing = Tubing {
    diameter: 11,
    wall: 0.7,
    ovals: [Oval { at: :top, tall: 16, wide: 16 }],
  }

  sample
}

pub fn oval_seat_and_down_tubes() -> Frame {
  var sample = without_stays(owners_road())
  sample.seat_tube.tubing.ovals = [Oval { at: :bottom, tall: 24, wide: 33 }]
  sample.down_tube.tubing.ovals = [
    Oval { at: :front, tall: 36, wide: 27 },
    Oval { at: :rear, tall: 27, wide: 36 },
  ]
  sample
}

// A frame that's easy to work out by hand. Its seat tube and head tube are vertical, its top tube
// is level and 400 long, and its down tube is the long side of a 3-4-5 triangle. It has no stays
// and no butts.
pub fn square() -> Frame {
  var sample = without_stock(main_triangle())
  sample.reach = 400
  sample.stack = 410
  sample.head_tube.angle = 90.0
  sample.seat_tube.angle = 90.0
  sample.seat_tube.length = 420
  sample
}
