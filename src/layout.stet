// Solves the frame's geometry: where each tube's center line starts and finishes.
import vectors { vec3 }
import ./cylinder { Cylinder, Host, Line, Vector, leftward, rounding }
import ./frame { Frame, Oval, Rear, Upright }
import ./libm
import ./parts { End, PerEnd, Tube, host_of, per_end }
import ./section { Section }

// A tube in its place. Each half has the oval at its end, or else is round at this radius.
data Placed { line: Line, radius: F64, ovals: PerEnd<Oval?> }

fn Placed.section(self, end: End) -> Section {
  some(oval) = @ovals.at(end) else return Section.round(@radius)
  Section { half_tall: F64(oval.tall) / 2.0, half_wide: F64(oval.wide) / 2.0 }
}

pub type Layout { tubes: Map<Tube, Placed> }

pub type BadGeometry = no_length(Tube) | tubes_cross | too_wide(Tube, Tube) | collision(Tube, Tube)

BadGeometry is Shown {
  fn text(self) -> Text {
    match self {
      :no_length(tube) => "the dimensions leave {tube.name} no length"
      :tubes_cross => "top_tube meets head_tube below down_tube"
      :too_wide(tube, host) => "{tube.name} sticks out past the sides of {host.name}"
      :collision(tube, other) => "{tube.name} runs into {other.name} away from any joint of theirs"
    }
  }
}

pub fn Layout.of(frame: Frame) -> Layout {
  var layout = Layout { tubes: Map() }
  layout.place_main_triangle(frame)
  if frame.rear is some(rear) { layout.place_stays(frame, rear) }

  for tube in frame.tubes() {
    for end in End.all {
      layout.check_width(tube, end)
      layout.check_clearance(tube, end)
    }
  }

  layout
}

fn Layout.placed(self, tube: Tube) -> Placed {
  @tubes.get(tube) else panic("only the frame's own tubes are asked for")
}

pub fn Layout.center_line(self, tube: Tube) -> Line { @placed(tube).line }

// The half of the tube that's nearer this end, in its own shape. It starts from that end.
pub fn Layout.half(self, tube: Tube, end: End) -> Cylinder {
  placed = @placed(tube)
  Cylinder { line: placed.line.seen_from(end).first_half(), section: placed.section(end) }
}

// An oval counts even if it's a circle.
pub fn Layout.is_oval(self, tube: Tube, end: End) -> Bool {
  @placed(tube).ovals.at(end) is not none
}

pub fn Layout.as_host(self, tube: Tube) -> Host {
  placed = @placed(tube)
  Host { line: placed.line, radius: placed.radius }
}

// Each end has to lie within its host's sides, or part of its rim would have nothing to be brazed
// to.
fn Layout.check_width(self, tube: Tube, end: End) {
  host = host_of(tube, end) else return
  round_host = @as_host(host)
  if @half(tube, end).reach_across(round_host) > round_host.radius + rounding {
    fail BadGeometry.too_wide(tube, host)
  }
}

// Each half of a tube may touch only the tubes of the joint at that end, and those that end on it.
fn Layout.check_clearance(self, tube: Tube, end: End) {
  var own: List<Cylinder> = [@solid(tube, end)]

  // Where the tube changes shape, the step counts toward this half too. That keeps the other half's
  // joint clear of it, so no cut ever reaches a step or has to fit one.
  rest = @half(tube, end.other())
  if rest.section != own[0].section {
    own.push(Cylinder { ..rest, line: rest.line.starting_at(rest.line.length) })
  }

  for other, _ in @tubes {
    may_touch = other == tube or tube.meets(end, other) or other.ends_on(tube)
    if may_touch { continue }

    for other_end in End.all {
      obstacle = @solid(other, other_end)
      if own.any(part => part.collides_with(obstacle)) { fail BadGeometry.collision(tube, other) }
    }
  }
}

// The room that half of a tube takes up.
fn Layout.solid(self, tube: Tube, end: End) -> Cylinder {
  half = @half(tube, end)
  if @is_oval(tube, end) and host_of(tube, end) is some(host) {
    half.run_on_to_tip(@as_host(host))
  } else {
    half
  }
}

const origin: Vector = vec3(0.0, 0.0, 0.0)

// The direction up a tube that leans back.
fn upward(upright: Upright) -> Vector {
  angle = upright.angle.to_radians()
  vec3(-angle.cos(), 0.0, angle.sin())
}

fn below_head_tube_top(frame: Frame, distance: F64) -> Vector {
  vec3(F64(frame.reach), 0.0, F64(frame.stack)) - upward(frame.head_tube) * distance
}

fn below_seat_tube_top(frame: Frame, distance: F64) -> Vector {
  upward(frame.seat_tube) * (F64(frame.seat_tube.length) - distance)
}

fn Layout.place_main_triangle(edit self, frame: Frame) {
  down_tube_drop = frame.head_tube.length - frame.down_tube.above_head_tube_bottom
  if frame.top_tube.below_head_tube_top > down_tube_drop { fail BadGeometry.tubes_cross }

  shell_face = leftward * (F64(frame.shell.width) / 2.0)
  head_bottom = below_head_tube_top(frame, F64(frame.head_tube.length))
  top_tube_rear = below_seat_tube_top(frame, F64(frame.top_tube.below_seat_tube_top))
  top_tube_front = below_head_tube_top(frame, F64(frame.top_tube.below_head_tube_top))
  @place(frame, :shell, -shell_face, shell_face)
  @place(frame, :head_tube, head_bottom, below_head_tube_top(frame, 0.0))
  @place(frame, :seat_tube, origin, below_seat_tube_top(frame, 0.0))
  @place(frame, :down_tube, origin, below_head_tube_top(frame, F64(down_tube_drop)))
  @place(frame, :top_tube, top_tube_rear, top_tube_front)
}

fn Layout.place_stays(edit self, frame: Frame, rear: Rear) {
  behind = libm.sqrt(F64(rear.axle_distance).powi(2) - F64(rear.drop).powi(2))
  axle = vec3(-behind, 0.0, F64(rear.drop))
  cluster = below_seat_tube_top(frame, F64(rear.seatstays.below_seat_tube_top))
  for (outward, chainstay, seatstay) in [
    (leftward, Tube.left_chainstay, Tube.left_seatstay),
    (-leftward, Tube.right_chainstay, Tube.right_seatstay),
  ] {
    axle_end = axle + outward * (F64(rear.spacing) / 2.0)
    at_shell = origin + outward * F64(rear.chainstays.offset)
    at_seat_tube = cluster + outward * F64(rear.seatstays.offset)
    @place(frame, chainstay, axle_end, at_shell, F64(rear.chainstays.dropout))
    @place(frame, seatstay, axle_end, at_seat_tube, F64(rear.seatstays.dropout))
  }
}

// The tube begins `gap` along the line from `start`.
fn Layout.place(
  edit self,
  frame: Frame,
  tube: Tube,
  start: Vector,
  finish: Vector,
  gap: F64 = 0.0,
) {
  line = Line.between(start, finish) else fail BadGeometry.no_length(tube)
  if gap >= line.length { fail BadGeometry.no_length(tube) }

  tubing = frame.tubing(tube)
  @tubes[tube] = Placed {
    line: line.starting_at(gap),
    radius: F64(tubing.diameter) / 2.0,
    ovals: per_end(end => tubing.oval_at(tube.side_of(end))),
  }
}
