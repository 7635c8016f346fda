// How far one end of a tube has to be cut back, at any place around it.
//
// The cut goes straight through the wall, as a file held square to the tube makes it. So it's set
// by whichever part of the wall would touch first: the outside, the inside or somewhere between.
import vectors { Vec2, vec2 }
import ./cylinder { Cylinder, Vector, leftward, rounding }
import ./layout { Layout }
import ./libm { Libm }
import ./parts { End, Side, Tube, host, opposite }

// A direction out from the tube's center line, of length 1. The seam is at (1, 0). With the end
// pointing up, the angle grows toward the right of someone who's looking at the tube.
pub type Bearing = Vec2<F64>

// The setback is measured along the tube, from the middle of the joint.
pub data Contact { setback: F64, against: Tube }

pub data Overhang { tube: Tube, hub: Tube }

Overhang is Shown {
  fn text(self) -> Text { "{@tube.name} runs off the end of {@hub.name}" }
}

pub type Joint {
  tube: Tube,
  hub: Tube,
  body: Cylinder,  // It starts at this joint.
  pub readonly wall: F64,
  seam: Vector,
  obstacles: List<(Tube, Cylinder)>,
}
  claim @is_cut_to_fit(@hub)

pub spec fn Joint.is_cut_to_fit(self, other: Tube) -> Bool {
  opaque
  any obstacle in @obstacles { obstacle.0 == other }
}

// `earlier` is the tubes that this end is cut to fit, of which its host is one.
pub fn Joint.new(layout: Layout, tube: Tube, end: End, wall: F64, earlier: [Tube]) -> Joint {
  require host(tube, end) is some(first) and earlier.has(first)
  claim every other: Tube { result.is_cut_to_fit(other) == earlier.has(other) }

  // The seam is square to the tube and faces neither left nor right, which leaves two choices.
  var seam = layout.cylinder(tube).axis.cross(leftward)
  faces_away = if tube.seam == :top { seam.z < 0.0 } else { seam.x > 0.0 }
  if faces_away { seam = -seam }

  Joint {
    tube,
    hub: host(tube, end) else panic("that's required"),
    body: layout.cylinder(tube).seen_from(end),
    wall,
    seam: seam / cylinder.length_of(seam),
    obstacles: earlier.map(other => (other, layout.cylinder(other))),
  }
}

pub fn Joint.radius(self) -> F64 { @body.section.half_wide }

// The direction of the bearing (0, 1).
fn Joint.quarter_turn(self) -> Vector { @seam.cross(@body.axis) }

// The sides that the four alignment marks are on, from the seam rightward.
pub fn Joint.marks(self) -> [Side; 4] {
  second: Side = if @quarter_turn().y > 0.0 { :left } else { :right }
  [@tube.seam, second, opposite(@tube.seam), opposite(second)]
}

spec fn clears(contacts: [Contact], hits: [F64?]) -> Bool {
  every at in 0..min(contacts.size, hits.size) {
    if hits[at] is some(setback) { not (setback > contacts[at].setback) }
  }
}

// Returns the first thing that the wall touches at each bearing, as the tube slides into the joint.
pub fn Joint.contacts(self, bearings: [Bearing]) -> List<Contact> {
  claim if succeeds {
    every contact in result { @is_cut_to_fit(contact.against) }
  }

  // Every obstacle is tried, and the cut is never too shallow to clear one.
  claim if succeeds {
    every earlier in @obstacles { Joint.setbacks(obstacle: earlier.1) called }
  }

  claim if succeeds {
    every Joint.setbacks returned hits { clears(result, hits) }
  }

  quarter_turn = @quarter_turn()
  outwards = bearings.map(bearing => @seam * bearing.x + quarter_turn * bearing.y)

  var contacts = List.filled(bearings.size, Contact { setback: -F64.infinity(), against: @hub })
  for (against, obstacle) in @obstacles {
    for at, hit in @setbacks(obstacle, outwards) {
      if hit is some(setback) {
        if setback > contacts[at].setback { contacts[at] = Contact { setback, against } }
      } else if against == @hub {
        fail Overhang { tube: @tube, hub: @hub }
      }
    }
  }

  contacts
}

// Returns the setback that clears one obstacle in each direction, or none where the wall misses it.
//
// This works in the obstacle's cross section, where it's a circle. There, x is the way that the
// tube leaves it, so a line along the tube keeps its y, and gains `sine` in x for each millimeter.
fn Joint.setbacks(self, obstacle: Cylinder, outwards: [Vector]) -> List<F64?> {
  normal = @body.axis.cross(obstacle.axis)
  sine = cylinder.length_of(normal)
  if sine < rounding { return List.filled(outwards.size, none) }

  y_axis = normal / sine
  x_axis = obstacle.axis.cross(y_axis)
  offset = @body.start - obstacle.start
  center = vec2(offset.dot(x_axis), offset.dot(y_axis))
  spokes = outwards.map(outward => vec2(outward.dot(x_axis), outward.dot(y_axis)))

  spoke_lengths = libm.lengths(spokes)
  radii = List.filled_by(spokes.size, at => {
    @touching_radius(center, spokes[at], spoke_lengths[at], obstacle.section.half_wide)
  })

  rim = List.filled_by(spokes.size, at => center + spokes[at] * radii[at])
  half_chords = Libm.sqrt(rim.map(point => obstacle.section.half_wide.powi(2) - point.y.powi(2)))

  List.filled_by(spokes.size, at => {
    if half_chords[at].is_nan() { return none }
    setback = (half_chords[at] - rim[at].x) / sine

    // The circle stands for an endless tube, and the line is endless too.
    along = (offset + outwards[at] * radii[at] + @body.axis * setback).dot(obstacle.axis)
    is_on_obstacle = -rounding <= along <= obstacle.length + rounding
    if is_on_obstacle and setback <= @body.length / 2.0 { setback } else { none }
  })
}

// Returns how far from the tube's center line its wall first touches the circle. That's where the
// spoke would be a tangent, or else at the nearer face of the wall.
fn Joint.touching_radius(
  self,
  center: Vec2<F64>,
  spoke: Vec2<F64>,
  spoke_length: F64,
  circle_radius: F64,
) -> F64 {
  // Where a joint is square, the whole wall touches at once, and the outside is what could
  // overhang.
  if spoke_length < rounding { return @radius() }

  inside = @radius() - @wall
  if spoke.y == 0.0 {
    return if spoke.x > 0.0 { inside } else { @radius() }
  }

  tangent_y = -circle_radius * spoke.y.sign() * spoke.x / spoke_length
  ((tangent_y - center.y) / spoke.y).clamp(inside, @radius())
}
