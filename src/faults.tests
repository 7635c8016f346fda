// The model's view of why a frame can't be made, from the rules in NOTES.md. Each measure is the
// room to spare in millimeters, and is negative where the frame has that fault.
import ./frame { Frame }
import ./joint { Overhang }
import ./layout { BadGeometry }
import ./model { Rod, Vector, bottom_near, lands_on, rod }
import ./parts { End, Tube }
import ./plan { UnfitStock }

// A stay whose dropout is longer than the stay would be runs backward, and has a negative length.
fn length(frame: Frame, tube: Tube) -> F64 {
  var with_no_dropouts = frame
  if edit with_no_dropouts.rear is some(rear) {
    rear.chainstays.dropout = 0
    rear.seatstays.dropout = 0
  }

  line = rod(with_no_dropouts, tube)
  whole = (line.to - line.from).length()
  if whole == 0.0 { 0.0 } else { whole - (rod(frame, tube).from - line.from).length() }
}

fn top_tube_above_down_tube(frame: Frame) -> F64 {
  (rod(frame, :top_tube).to - rod(frame, :down_tube).to).dot(rod(frame, :head_tube).direction())
}

fn width_to_spare(frame: Frame, tube: Tube, hub: Tube) -> F64 {
  offset = if tube is :left_seatstay | :right_seatstay { rod(frame, tube).to.y.abs() } else { 0.0 }
  rod(frame, hub).radii.x - rod(frame, tube).radii.x - offset
}

fn distance_to_center_line(point: Vector, other: Rod) -> F64 {
  line = other.to - other.from
  (
    other.from + line * ((point - other.from).dot(line) / line.dot(line)).clamp(0.0, 1.0) - point
  ).length()
}

// How near the tube comes to the other, away from any joint of theirs.
fn clearance(frame: Frame, tube: Tube, other: Tube) -> F64 {
  var least = F64.infinity()
  if other == tube or lands_on(other).has(tube) { return least }

  (own, theirs) = (rod(frame, tube), rod(frame, other))
  half_length = (own.to - own.from).length() / 2.0
  for at, hub in lands_on(tube) {
    if hub is some(shared_hub) and (other == shared_hub or lands_on(other).has(hub)) { continue }

    (_, distance) = bottom_near(0.0, half_length, along => {
      place = F64(at) * half_length + along.clamp(0.0, half_length)
      distance_to_center_line(own.from + own.direction() * place, theirs)
    })

    // The search of space is slow, and isn't needed if the center lines are well apart.
    at_least = distance - own.greater_radius() - theirs.greater_radius()
    half = Rod { ..own, from: [own.from, own.to][at], to: (own.from + own.to) / 2.0 }
    least = min(least, if at_least > 1.0 { at_least } else { 2.0 * half.gap_to(theirs) })
  }

  least
}

// How far from the ends of its host the tube's rim would land, if the host went on and on.
fn landing_to_spare(frame: Frame, tube: Tube, hub: Tube) -> F64 {
  end: End = if lands_on(tube)[0] == hub { :start } else { :finish }
  half = model.half(frame, tube, end)
  host = rod(frame, hub)
  axis = host.direction()
  endless = Rod { ..host, from: host.from - axis * 1e7, to: host.to + axis * 1e7 }
  half.lowest(half.quarters(), around => {
    (place, distance) = half.first_touch(endless, around)
    if distance == F64.infinity() { return -distance }

    landing = place + half.heading * distance
    min((landing - host.from).dot(axis), (host.to - landing).dot(axis))
  })
}

// The model's searches and the program's survey can differ by this much.
const doubt = 0.004

// The floats' rounding, in a measure that needs no search.
const rounding = 1e-8

fn expect_no_fault(frame: Frame) {
  expect top_tube_above_down_tube(frame) >= -rounding
  for tube in frame.order {
    expect length(frame, tube) > 0.0
    for other in frame.order {
      expect clearance(frame, tube, other) >= -doubt
      if not lands_on(tube).has(other) { continue }
      expect width_to_spare(frame, tube, other) >= -rounding
      expect landing_to_spare(frame, tube, other) >= -doubt
    }
  }
}

// The frame is refused for a fault that it really has, or else it has none and fits the model.
// Returns the kind of fault, if any.
pub fn expect_right_verdict(frame: Frame) -> Str? {
  made = plan.pieces(frame) catch e {
    (fault, is_real) = match e {
      BadGeometry(:no_length(tube)) => ("no length", length(frame, tube) < 0.0005)
      BadGeometry(:tubes_cross) => ("tubes cross", top_tube_above_down_tube(frame) < -rounding)
      BadGeometry(:too_wide(tube, hub)) =>
        ("too wide", lands_on(tube).has(hub) and width_to_spare(frame, tube, hub) < -rounding)
      BadGeometry(:collision(tube, other)) => ("collision", clearance(frame, tube, other) < doubt)
      Overhang { tube, hub } =>
        ("overhang", lands_on(tube).has(hub) and landing_to_spare(frame, tube, hub) < doubt)
      UnfitStock(unfit) => ("stock", model.stock_to_spare(frame, unfit.tube) <= doubt)
      else => ("order", false)
    }

    expect is_real
    return fault
  }

  expect_no_fault(frame)
  model.expect_frame_fits(frame, made)
  none
}
