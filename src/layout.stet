// Solves the frame's geometry: where each tube's center line starts and finishes.
import vectors { vec3 }
import ./cylinder { Cylinder, Vector, leftward }
import ./frame { Frame, Upright }
import ./parts { Tube }

pub type Layout { cylinders: Map<Tube, Cylinder> }

pub type BadGeometry = no_length(Tube) | tubes_cross

BadGeometry is Shown {
  fn text(self) -> Text {
    match self {
      :no_length(tube) => "the dimensions leave {tube.name} no length"
      :tubes_cross => "top_tube meets head_tube below down_tube"
    }
  }
}

pub fn Layout.of(frame: Frame) -> Layout {
  var layout = Layout { cylinders: Map() }
  for (tube, start, finish) in main_triangle(frame) {
    radius = F64(frame.tubing(tube).diameter) / 2.0
    layout.cylinders[tube] =
      Cylinder.between(start, finish, radius) else fail BadGeometry.no_length(tube)
  }

  layout
}

pub fn Layout.cylinder(self, tube: Tube) -> Cylinder {
  @cylinders.get(tube) else panic("only the frame's own tubes are asked for")
}

const origin: Vector = vec3(0.0, 0.0, 0.0)

// The direction up a tube that leans back.
fn upward(upright: Upright) -> Vector {
  angle = upright.angle.to_radians()
  vec3(-angle.cos(), 0.0, angle.sin())
}

fn below_head_tube_top(frame: Frame, distance: F64) -> Vector {
  vec3(F64(frame.reach), 0.0, F64(frame.stack)) - upward(frame.head_tube) * distance
}

fn below_seat_tube_top(frame: Frame, distance: F64) -> Vector {
  upward(frame.seat_tube) * (F64(frame.seat_tube.length) - distance)
}

fn main_triangle(frame: Frame) -> List<(Tube, Vector, Vector)> {
  down_tube_drop = frame.head_tube.length - frame.down_tube.above_head_tube_bottom
  if frame.top_tube.below_head_tube_top > down_tube_drop { fail BadGeometry.tubes_cross }

  shell_face = leftward * (F64(frame.shell.width) / 2.0)
  head_bottom = below_head_tube_top(frame, F64(frame.head_tube.length))
  top_tube_rear = below_seat_tube_top(frame, F64(frame.top_tube.below_seat_tube_top))
  top_tube_front = below_head_tube_top(frame, F64(frame.top_tube.below_head_tube_top))
  [
    (:shell, -shell_face, shell_face),
    (:head_tube, head_bottom, below_head_tube_top(frame, 0.0)),
    (:seat_tube, origin, below_seat_tube_top(frame, 0.0)),
    (:down_tube, origin, below_head_tube_top(frame, F64(down_tube_drop))),
    (:top_tube, top_tube_rear, top_tube_front),
  ]
}
