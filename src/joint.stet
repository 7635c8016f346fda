// How far one end of a tube has to be cut back, at any place around it.
//
// The cut goes straight through the wall, as a file held square to the tube makes it. So it's set
// by whichever part of the wall would touch first: the outside, the inside or somewhere between.
import vectors { Vec2, vec2 }
import ./cylinder { Cylinder, Vector, leftward, rounding }
import ./layout { Layout }
import ./libm { Libm }
import ./parts { End, Side, Tube, host, opposite }
import ./section { Bearing, Section }

// The setback is measured along the tube, from the middle of the joint.
pub data Contact { setback: F64, against: Tube }

pub data Overhang { tube: Tube, hub: Tube }

Overhang is Shown {
  fn text(self) -> Text { "{@tube.name} runs off the end of {@hub.name}" }
}

pub data OvalHost { tube: Tube, hub: Tube }

OvalHost is Shown {
  fn text(self) -> Text { "{@tube.name} would touch the oval half of {@hub.name}" }
}

// An earlier tube's unfiled shape. It begins at a plane, in place of the solid's own start.
data Obstacle { tube: Tube, solid: Cylinder, plane_point: Vector, plane_normal: Vector }

fn Obstacle.new(layout: Layout, tube: Tube, hub: Tube) -> Obstacle {
  around = layout.cylinder(hub)
  if tube == hub {
    return Obstacle { tube, solid: around, plane_point: around.start, plane_normal: around.axis }
  }

  // Another tube on the host begins at a plane through the host's center line. A tall oval's flat
  // end could fall short of the host on one side, and come out through the other.
  solid = layout.half(tube, if host(tube, :start) == hub { :start } else { :finish })
  away = around.axis.cross(solid.axis.cross(around.axis))
  Obstacle { tube, solid, plane_point: around.start, plane_normal: away }
}

// The only end of a host that can be oval is the seat tube's bottom, which is its start.
fn Obstacle.oval_half(layout: Layout, hub: Tube) -> Obstacle? {
  if not layout.is_oval(hub, :start) { return none }
  Obstacle { ..Obstacle.new(layout, hub, hub), solid: layout.half(hub, :start) }
}

// Whether a place on the endless tube is really on the obstacle.
fn Obstacle.includes(self, place: Vector) -> Bool {
  (place - @plane_point).dot(@plane_normal) >= -rounding
    and (place - @solid.start).dot(@solid.axis) <= @solid.length + rounding
}

pub type Joint {
  tube: Tube,
  hub: Tube,
  body: Cylinder,  // The half of the tube that starts at this joint.
  pub readonly wall: F64,
  seam: Vector,
  obstacles: List<Obstacle>,
  oval_half: Obstacle?,  // The host's, which this end has to stay clear of.
}
  claim @is_cut_to_fit(@hub)

pub spec fn Joint.is_cut_to_fit(self, other: Tube) -> Bool {
  opaque
  any obstacle in @obstacles { obstacle.tube == other }
}

// `earlier` is the tubes that this end is cut to fit, of which its host is one.
pub fn Joint.new(layout: Layout, tube: Tube, end: End, wall: F64, earlier: [Tube]) -> Joint {
  require host(tube, end) is some(first) and earlier.has(first)
  claim every other: Tube { result.is_cut_to_fit(other) == earlier.has(other) }

  // The seam is square to the tube and faces neither left nor right, which leaves two choices.
  var seam = layout.cylinder(tube).axis.cross(leftward)
  faces_away = if tube.seam == :top { seam.z < 0.0 } else { seam.x > 0.0 }
  if faces_away { seam = -seam }

  hub = host(tube, end) else panic("that's required")
  Joint {
    tube,
    hub,
    body: layout.half(tube, end),
    wall,
    seam: seam / cylinder.length_of(seam),
    obstacles: earlier.map(other => Obstacle.new(layout, other, hub)),
    oval_half: Obstacle.oval_half(layout, hub),
  }
}

pub fn Joint.section(self) -> Section { @body.section }

// The direction of the bearing (0, 1).
fn Joint.quarter_turn(self) -> Vector { @seam.cross(@body.axis) }

// The sides that the four alignment marks are on, from the seam rightward.
pub fn Joint.marks(self) -> [Side; 4] {
  second: Side = if @quarter_turn().y > 0.0 { :left } else { :right }
  [@tube.seam, second, opposite(@tube.seam), opposite(second)]
}

// The line that the file follows through the wall at one bearing. It runs `outward` from its root,
// which is beside the tube's center line on an oval, and leaves the wall after `length`.
data Spoke { root: Vector, outward: Vector, length: F64 }

fn Joint.spokes(self, bearings: [Bearing]) -> List<Spoke> {
  quarter_turn = @quarter_turn()
  bearings.map(bearing => {
    length = @body.section.reach(bearing)
    root = @body.section.place(bearing) - bearing * length
    Spoke {
      root: @seam * root.x + quarter_turn * root.y,
      outward: @seam * bearing.x + quarter_turn * bearing.y,
      length,
    }
  })
}

fn Spoke.at(self, distance: F64) -> Vector { @root + @outward * distance }

spec fn clears(contacts: [Contact], hits: [F64?]) -> Bool {
  every at in 0..min(contacts.size, hits.size) {
    if hits[at] is some(setback) { not (setback > contacts[at].setback) }
  }
}

// Returns the first thing that the wall touches at each bearing, as the tube slides into the joint.
pub fn Joint.contacts(self, bearings: [Bearing]) -> List<Contact> {
  claim if succeeds {
    every contact in result { @is_cut_to_fit(contact.against) }
  }

  // Every obstacle is tried, and the cut is never too shallow to clear one.
  claim if succeeds {
    every earlier in @obstacles { Joint.setbacks(obstacle: earlier) called }
  }

  claim if succeeds {
    every Joint.setbacks returned hits { clears(result, hits) }
  }

  spokes = @spokes(bearings)
  var contacts = List.filled(bearings.size, Contact { setback: -F64.infinity(), against: @hub })
  for obstacle in @obstacles {
    against = obstacle.tube
    for at, hit in @setbacks(obstacle, spokes) {
      if hit is some(setback) {
        if against == @hub { @check_host_is_round(spokes[at], setback) }
        if setback > contacts[at].setback { contacts[at] = Contact { setback, against } }
      } else if against == @hub {
        fail Overhang { tube: @tube, hub: @hub }
      }
    }
  }

  // An oval that's larger than the rest of the host can be in the way of a tube that lands above
  // it.
  if @oval_half is some(oval) {
    for at, hit in @setbacks(oval, spokes) {
      if hit is some(setback) and setback > contacts[at].setback {
        fail OvalHost { tube: @tube, hub: @hub }
      }
    }
  }

  contacts
}

// No part of the rim may be level with the host's oval half. Its outside reaches the lowest.
fn Joint.check_host_is_round(self, spoke: Spoke, setback: F64) {
  if @oval_half is some(oval) and oval.includes(@body.at(setback) + spoke.at(spoke.length)) {
    fail OvalHost { tube: @tube, hub: @hub }
  }
}

// Returns the setback that clears one obstacle at each spoke, or none where the wall misses it.
//
// This works in the obstacle's cross section, scaled so that even an oval is a circle. There, x is
// the way that the tube leaves it, so a line along the tube keeps its y, and gains `slope` in x for
// each millimeter.
fn Joint.setbacks(self, obstacle: Obstacle, spokes: [Spoke]) -> List<F64?> {
  solid = obstacle.solid
  normal = solid.as_if_round(@body.axis).cross(solid.axis)
  slope = cylinder.length_of(normal)
  if slope < rounding { return List.filled(spokes.size, none) }

  // Measuring along a scaled axis comes to the same as scaling what's measured.
  y_axis = solid.as_if_round(normal / slope)
  x_axis = solid.as_if_round(solid.axis.cross(normal / slope))
  circle_radius = solid.section.half_wide
  center = in_plane(@body.start - solid.start, x_axis, y_axis)
  outwards = spokes.map(spoke => in_plane(spoke.outward, x_axis, y_axis))

  outward_lengths = libm.lengths(outwards)
  var distances = List<F64>(), rim = List<Vec2<F64>>()
  for at, spoke in spokes {
    root = center + in_plane(spoke.root, x_axis, y_axis)
    distance =
      @touching_distance(spoke.length, root, outwards[at], outward_lengths[at], circle_radius)
    distances.push(distance)
    rim.push(root + outwards[at] * distance)
  }

  half_chords = Libm.sqrt(rim.map(point => circle_radius.powi(2) - point.y.powi(2)))

  List.filled_by(spokes.size, at => {
    if half_chords[at].is_nan() { return none }
    setback = (half_chords[at] - rim[at].x) / slope

    // The circle stands for an endless tube, and the line is endless too.
    landing = @body.at(setback) + spokes[at].at(distances[at])
    if obstacle.includes(landing) and setback <= @body.length { setback } else { none }
  })
}

fn in_plane(arrow: Vector, x_axis: Vector, y_axis: Vector) -> Vec2<F64> {
  vec2(arrow.dot(x_axis), arrow.dot(y_axis))
}

// Returns how far along a spoke the wall first touches the circle. That's where the spoke would be
// a tangent, or else at the nearer face of the wall.
fn Joint.touching_distance(
  self,
  outside: F64,
  root: Vec2<F64>,
  outward: Vec2<F64>,
  outward_length: F64,
  circle_radius: F64,
) -> F64 {
  // Where a joint is square, the whole wall touches at once, and the outside is what could
  // overhang.
  if outward_length < rounding { return outside }

  inside = outside - @wall
  if outward.y == 0.0 {
    return if outward.x > 0.0 { inside } else { outside }
  }

  tangent_y = -circle_radius * outward.y.sign() * outward.x / outward_length
  ((tangent_y - root.y) / outward.y).clamp(inside, outside)
}
