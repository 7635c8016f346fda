// How far one end of a tube has to be cut back, at any place around it.
//
// The cut goes straight through the wall, as a file held square to the tube makes it. So it's set
// by whichever part of the wall would touch first: the outside, the inside or somewhere between.
import vectors { Vec2, vec2 }
import ./cylinder { Cylinder, Vector, leftward, rounding }
import ./layout { Layout }
import ./libm { Libm }
import ./parts { End, Side, Tube, host_of, opposite }
import ./section { Bearing, Section }

// The setback is measured along the tube, from the middle of the joint.
pub data Contact { setback: F64, against: Tube }

pub data Overhang { tube: Tube, host: Tube }

Overhang is Shown {
  fn text(self) -> Text { "{@tube.name} runs off the end of {@host.name}" }
}

pub data OvalHost { tube: Tube, host: Tube }

OvalHost is Shown {
  fn text(self) -> Text { "{@tube.name} would touch the oval half of {@host.name}" }
}

// An earlier tube's unfiled shape. It begins at a plane, in place of the solid's own start.
data Obstacle { tube: Tube, solid: Cylinder, plane_point: Vector, plane_normal: Vector }

fn Obstacle.new(layout: Layout, tube: Tube, host: Tube) -> Obstacle {
  host_line = layout.center_line(host)
  if tube == host {
    solid = layout.as_host(host).cylinder()
    return Obstacle { tube, solid, plane_point: host_line.start, plane_normal: host_line.axis }
  }

  // Another tube on the host begins at a plane through the host's center line. A tall oval's flat
  // end could fall short of the host on one side, and come out through the other.
  solid = layout.half(tube, if host_of(tube, :start) == host { :start } else { :finish })
  away = host_line.axis.cross(solid.line.axis.cross(host_line.axis))
  Obstacle { tube, solid, plane_point: host_line.start, plane_normal: away }
}

// The only end of a host that can be oval is the seat tube's bottom, which is its start.
fn Obstacle.oval_half(layout: Layout, host: Tube) -> Obstacle? {
  if not layout.is_oval(host, :start) { return none }
  Obstacle { ..Obstacle.new(layout, host, host), solid: layout.half(host, :start) }
}

// Whether a place on the endless tube is really on the obstacle.
fn Obstacle.includes(self, place: Vector) -> Bool {
  (place - @plane_point).dot(@plane_normal) >= -rounding
    and (place - @solid.line.start).dot(@solid.line.axis) <= @solid.line.length + rounding
}

pub type Joint {
  tube: Tube,
  host: Tube,
  body: Cylinder,  // The half of the tube that starts at this joint.
  pub readonly wall: F64,
  seam: Vector,
  quarter_turn: Vector,  // The direction of the bearing (0, 1).
  obstacles: List<Obstacle>,
  oval_half: Obstacle?,  // The host's, which this end has to stay clear of.
}
  claim @is_cut_to_fit(@host)

pub spec fn Joint.is_cut_to_fit(self, other: Tube) -> Bool {
  opaque
  any obstacle in @obstacles { obstacle.tube == other }
}

// `earlier` is the tubes that this end is cut to fit, of which its host is one.
pub fn Joint.new(layout: Layout, tube: Tube, end: End, wall: F64, earlier: [Tube]) -> Joint {
  require host_of(tube, end) is some(first) and earlier.has(first)
  claim every other: Tube { result.is_cut_to_fit(other) == earlier.has(other) }

  // The seam is square to the tube and faces neither left nor right, which leaves two choices.
  var seam = layout.center_line(tube).axis.cross(leftward)
  faces_away = if tube.seam == :top { seam.z < 0.0 } else { seam.x > 0.0 }
  if faces_away { seam = -seam }
  seam = seam / cylinder.length_of(seam)

  body = layout.half(tube, end)
  host = host_of(tube, end) else panic("that's required")
  Joint {
    tube,
    host,
    body,
    wall,
    seam,
    quarter_turn: seam.cross(body.line.axis),
    obstacles: earlier.map(other => Obstacle.new(layout, other, host)),
    oval_half: Obstacle.oval_half(layout, host),
  }
}

pub fn Joint.section(self) -> Section { @body.section }

// The sides that the four alignment marks are on, from the seam rightward.
pub fn Joint.marks(self) -> [Side; 4] {
  second: Side = if @quarter_turn.y > 0.0 { :left } else { :right }
  [@tube.seam, second, opposite(@tube.seam), opposite(second)]
}

// A place in the tube's cross section, as an arrow from its center line.
fn Joint.in_space(self, place: Vec2<F64>) -> Vector { @seam * place.x + @quarter_turn * place.y }

spec fn clears(contacts: [Contact], hits: [F64?]) -> Bool {
  every at in 0..min(contacts.size, hits.size) {
    if hits[at] is some(setback) { not (setback > contacts[at].setback) }
  }
}

// Returns the first thing that the wall touches at each bearing, as the tube slides into the joint.
pub fn Joint.contacts(self, bearings: [Bearing]) -> List<Contact> {
  claim if succeeds {
    every contact in result { @is_cut_to_fit(contact.against) }
  }

  // Every obstacle is tried, and the cut is never too shallow to clear one.
  claim if succeeds {
    every earlier in @obstacles { Joint.setbacks(obstacle: earlier) called }
  }

  claim if succeeds {
    every Joint.setbacks returned hits { clears(result, hits) }
  }

  var contacts = List.filled(bearings.size, Contact { setback: -F64.infinity(), against: @host })
  for obstacle in @obstacles {
    against = obstacle.tube
    for at, hit in @setbacks(obstacle, bearings) {
      if hit is some(setback) {
        if against == @host { @check_host_is_round(bearings[at], setback) }
        if setback > contacts[at].setback { contacts[at] = Contact { setback, against } }
      } else if against == @host {
        fail Overhang { tube: @tube, host: @host }
      }
    }
  }

  // An oval that's larger than the rest of the host can be in the way of a tube that lands above
  // it.
  if @oval_half is some(oval) {
    for at, hit in @setbacks(oval, bearings) {
      if hit is some(setback) and setback > contacts[at].setback {
        fail OvalHost { tube: @tube, host: @host }
      }
    }
  }

  contacts
}

// No part of the rim may be level with the host's oval half. Its outside reaches the lowest.
fn Joint.check_host_is_round(self, bearing: Bearing, setback: F64) {
  some(oval) = @oval_half else return
  rim = @body.line.at(setback) + @in_space(@body.section.place(bearing))
  if oval.includes(rim) { fail OvalHost { tube: @tube, host: @host } }
}

// How the tube's cross section looks in an obstacle's: where its center is, and where its axes
// point.
data View { center: Vec2<F64>, seam: Vec2<F64>, quarter_turn: Vec2<F64> }

fn View.arrow(self, own: Vec2<F64>) -> Vec2<F64> { @seam * own.x + @quarter_turn * own.y }
fn View.place(self, own: Vec2<F64>) -> Vec2<F64> { @center + @arrow(own) }

// Returns the setback that clears one obstacle at each bearing, or none where the wall misses it.
//
// This works in the obstacle's cross section, scaled so that even an oval is a circle. There, x is
// the way that the tube leaves it, so a line along the tube keeps its y, and gains `slope` in x for
// each millimeter.
fn Joint.setbacks(self, obstacle: Obstacle, bearings: [Bearing]) -> List<F64?> {
  solid = obstacle.solid
  normal = solid.as_if_round(@body.line.axis).cross(solid.line.axis)
  slope = cylinder.length_of(normal)
  if slope < rounding { return List.filled(bearings.size, none) }

  // Measuring along a scaled axis comes to the same as scaling what's measured.
  y_axis = solid.as_if_round(normal / slope)
  x_axis = solid.as_if_round(solid.line.axis.cross(normal / slope))
  circle_radius = solid.radius_as_if_round()
  offset = @body.line.start - solid.line.start
  view = View {
    center: vec2(offset.dot(x_axis), offset.dot(y_axis)),
    seam: vec2(@seam.dot(x_axis), @seam.dot(y_axis)),
    quarter_turn: vec2(@quarter_turn.dot(x_axis), @quarter_turn.dot(y_axis)),
  }

  spoke_lengths = libm.lengths(bearings.map(bearing => view.arrow(bearing)))
  rim = List.filled_by(bearings.size, at => {
    @first_touch(view, bearings[at], spoke_lengths[at], circle_radius)
  })

  half_chords = Libm.sqrt(rim.map(place => circle_radius.powi(2) - view.place(place).y.powi(2)))

  List.filled_by(bearings.size, at => {
    if half_chords[at].is_nan() { return none }
    setback = (half_chords[at] - view.place(rim[at]).x) / slope

    // The circle stands for an endless tube, and the line is endless too.
    landing = @body.line.at(setback) + @in_space(rim[at])
    if obstacle.includes(landing) and setback <= @body.line.length { setback } else { none }
  })
}

// Returns the place in the tube's wall that first touches the circle. That's where the line through
// the wall would be a tangent, or else at the nearer face of the wall.
fn Joint.first_touch(
  self,
  view: View,
  bearing: Bearing,
  spoke_length: F64,
  circle_radius: F64,
) -> Vec2<F64> {
  outside = @body.section.place(bearing)

  // Where a joint is square, the whole wall touches at once, and the outside is what could
  // overhang.
  if spoke_length < rounding { return outside }

  spoke = view.arrow(bearing)
  if spoke.y == 0.0 {
    return if spoke.x > 0.0 { outside - bearing * @wall } else { outside }
  }

  tangent_y = -circle_radius * spoke.y.sign() * spoke.x / spoke_length
  outside - bearing * ((view.place(outside).y - tangent_y) / spoke.y).clamp(0.0, @wall)
}
