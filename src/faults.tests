// The model's view of why a frame can't be made, from the rules in NOTES.md. Each measure is the
// room to spare in millimeters, and is negative where the frame has that fault.
import vectors { vec3 }
import ./frame { Frame }
import ./joint { OvalHost, Overhang }
import ./layout { BadGeometry }
import ./model { Rod, Vector, bottom_near, half_rod, lands_on, rod }
import ./parts { End, Tube }
import ./plan { UnfitStock }

// A stay whose dropout is longer than the stay would be runs backward, and has a negative length.
fn length(frame: Frame, tube: Tube) -> F64 {
  var with_no_dropouts = frame
  if edit with_no_dropouts.rear is some(rear) {
    rear.chainstays.dropout = 0
    rear.seatstays.dropout = 0
  }

  line = rod(with_no_dropouts, tube)
  whole = (line.to - line.from).length()
  if whole == 0.0 { 0.0 } else { whole - (rod(frame, tube).from - line.from).length() }
}

fn top_tube_above_down_tube(frame: Frame) -> F64 {
  (rod(frame, :top_tube).to - rod(frame, :down_tube).to).dot(rod(frame, :head_tube).direction())
}

fn end_on(tube: Tube, host: Tube) -> End {
  if lands_on(tube)[0] == host { :start } else { :finish }
}

fn width_to_spare(frame: Frame, tube: Tube, host: Tube) -> F64 {
  offset = if tube is :left_seatstay | :right_seatstay { rod(frame, tube).to.y.abs() } else { 0.0 }
  (own, host_rod) = (half_rod(frame, tube, end_on(tube, host)), rod(frame, host))
  across = own.direction().cross(host_rod.direction()).normalize() else vec3(0.0, 1.0, 0.0)
  host_rod.radii.x - own.half_breadth(across) - offset
}

fn distance_to_center_line(point: Vector, other: Rod) -> F64 {
  line = other.to - other.from
  (
    other.from + line * ((point - other.from).dot(line) / line.dot(line)).clamp(0.0, 1.0) - point
  ).length()
}

// The half's solid, to the middle of its joint, or to an oval's tip if that's farther.
fn solid(frame: Frame, tube: Tube, end: End) -> Rod {
  part = half_rod(frame, tube, end)
  some(host) = lands_on(tube)[Int(end)] else return part
  if model.oval(frame, tube, end) is none { return part }

  (along, host_rod) = (part.direction(), rod(frame, host))
  some(across) = along.cross(host_rod.direction()).normalize() else return part
  angle = along.dot(host_rod.direction()).abs().acos()
  room = host_rod.radii.x - distance_to_center_line(part.from, endless(host_rod))
  past_middle = part.half_breadth(along.cross(across)) / angle.tan() - room / angle.sin()
  Rod {
    ..part,
    from: part.from - along * past_middle.clamp(0.0, (host_rod.to - host_rod.from).length()),
  }
}

fn gap(own: Rod, theirs: Rod) -> F64 {
  (_, distance) = bottom_near(0.5, 0.5, part => {
    distance_to_center_line(own.from.mix(own.to, part.clamp(0.0, 1.0)), theirs)
  })

  // The search of space is slow, and isn't needed if the center lines are well apart.
  at_least = distance - own.greater_radius() - theirs.greater_radius()
  if at_least > 1.0 { at_least } else { 2.0 * own.gap_to(theirs) }
}

// How near the tube comes to the other, away from any joint of theirs.
fn clearance(frame: Frame, tube: Tube, other: Tube) -> F64 {
  var least = F64.infinity()
  if other == tube or lands_on(other).has(tube) { return least }

  for at, host in lands_on(tube) {
    if host is some(shared_host) and (other == shared_host or lands_on(other).has(host)) {
      continue
    }

    // A sliver of the other half stands for the step between the two.
    rest = half_rod(frame, tube, End.all[1 - at])
    step = Rod { ..rest, from: rest.to - rest.direction() * 0.001 }
    for end in End.all {
      theirs = solid(frame, other, end)
      least = min(least, min(gap(solid(frame, tube, End.all[at]), theirs), gap(step, theirs)))
    }
  }

  least
}

fn endless(part: Rod) -> Rod {
  Rod { ..part, from: part.from - part.direction() * 1e7, to: part.to + part.direction() * 1e7 }
}

// How far from the ends of its host the tube's rim would land, if the host went on and on.
fn landing_to_spare(frame: Frame, tube: Tube, host: Tube) -> F64 {
  half = model.half(frame, tube, end_on(tube, host))
  host_rod = rod(frame, host)
  axis = host_rod.direction()
  half.lowest(half.quarters(), around => {
    (place, distance) = half.first_touch(endless(host_rod), around)
    if distance == F64.infinity() { return -distance }

    landing = place + half.heading * distance
    min((landing - host_rod.from).dot(axis), (host_rod.to - landing).dot(axis))
  })
}

// How far the tube's rim is above its host's oval half, or else how nearly that's in its way.
fn round_host_to_spare(frame: Frame, tube: Tube, host: Tube) -> F64 {
  if model.oval(frame, host, :start) is none { return F64.infinity() }

  half = model.half(frame, tube, end_on(tube, host))
  oval = half_rod(frame, host, :start)
  half.lowest(half.quarters(), around => {
    (_, to_round) = half.first_touch(endless(rod(frame, host)), around)
    rim = (half.surface(around).0 + half.heading * to_round - oval.to).dot(oval.direction())
    (place, to_oval) = half.first_touch(endless(oval), around)
    if to_oval == F64.infinity() { return rim }

    above_oval = (place + half.heading * to_oval - oval.to).dot(oval.direction())
    min(rim, max(above_oval, to_oval - to_round))
  })
}

// The model's searches and the program's survey can differ by this much.
const doubt = 0.004

// The floats' rounding, in a measure that needs no search.
const rounding = 1e-8

fn expect_no_fault(frame: Frame) {
  expect top_tube_above_down_tube(frame) >= -rounding
  for tube in frame.order {
    expect length(frame, tube) > 0.0
    for other in frame.order {
      expect clearance(frame, tube, other) >= -doubt
      if not lands_on(tube).has(other) { continue }
      expect width_to_spare(frame, tube, other) >= -rounding
      expect landing_to_spare(frame, tube, other) >= -doubt
      expect round_host_to_spare(frame, tube, other) >= -doubt
    }
  }
}

// The frame is refused for a fault that it really has, or else it has none and fits the model.
// Returns the kind of fault, if any.
pub fn expect_right_verdict(frame: Frame) -> Str? {
  made = plan.pieces(frame) catch e {
    (fault, is_real) = match e {
      BadGeometry(:no_length(tube)) => ("no length", length(frame, tube) < 0.0005)
      BadGeometry(:tubes_cross) => ("tubes cross", top_tube_above_down_tube(frame) < -rounding)
      BadGeometry(:too_wide(tube, host)) =>
        ("too wide", lands_on(tube).has(host) and width_to_spare(frame, tube, host) < -rounding)
      BadGeometry(:collision(tube, other)) => ("collision", clearance(frame, tube, other) < doubt)
      Overhang { tube, host } =>
        ("overhang", lands_on(tube).has(host) and landing_to_spare(frame, tube, host) < doubt)
      OvalHost { tube, host } =>
        ("oval host", lands_on(tube).has(host) and round_host_to_spare(frame, tube, host) < doubt)
      UnfitStock(unfit) => ("stock", model.stock_to_spare(frame, unfit.tube) <= doubt)
      else => ("order", false)
    }

    expect is_real
    return fault
  }

  expect_no_fault(frame)
  model.expect_frame_fits(frame, made)
  none
}
