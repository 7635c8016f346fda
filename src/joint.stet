// How far one end of a tube has to be cut back, at any place around it.
//
// The cut goes straight through the wall, as a file held square to the tube makes it. So it's set
// by whichever part of the wall would touch first: the outside, the inside or somewhere between.
import vectors { Vec2, vec2 }
import ./cylinder { Cylinder, Vector, leftward, rounding }
import ./layout { Layout }
import ./libm { Libm }
import ./parts { End, Side, Tube, host_of, opposite }
import ./section { Bearing, Section }

// The setback is measured along the tube, from the middle of the joint.
pub data Contact { setback: F64, against: Tube }

pub data Overhang { tube: Tube, host: Tube }

Overhang is Shown {
  fn text(self) -> Text { "{@tube.name} runs off the end of {@host.name}" }
}

pub data OvalHost { tube: Tube, host: Tube }

OvalHost is Shown {
  fn text(self) -> Text { "{@tube.name} would touch the oval half of {@host.name}" }
}

// An earlier tube's unfiled shape. It begins at a plane, in place of the solid's own start.
data Obstacle { tube: Tube, solid: Cylinder, plane_point: Vector, plane_normal: Vector }

fn Obstacle.new(layout: Layout, tube: Tube, host: Tube) -> Obstacle {
  if tube == host {
    return Obstacle.square_ended(host, layout.as_host(host).cylinder())
  }

  // Another tube on the host begins at a plane through the host's center line. A tall oval's flat
  // end could fall short of the host on one side, and come out through the other.
  solid = layout.half(tube, if host_of(tube, :start) == host { :start } else { :finish })
  host_line = layout.center_line(host)
  away = host_line.axis.cross(solid.line.axis.cross(host_line.axis))
  Obstacle { tube, solid, plane_point: host_line.start, plane_normal: away }
}

fn Obstacle.square_ended(tube: Tube, solid: Cylinder) -> Obstacle {
  Obstacle { tube, solid, plane_point: solid.line.start, plane_normal: solid.line.axis }
}

// The only end of a host that can be oval is the seat tube's bottom, which is its start.
fn Obstacle.oval_half(layout: Layout, host: Tube) -> Obstacle? {
  if not layout.is_oval(host, :start) { return none }
  Obstacle.square_ended(host, layout.half(host, :start))
}

// Whether a place on the endless tube is really on the obstacle.
fn Obstacle.includes(self, place: Vector) -> Bool {
  (place - @plane_point).dot(@plane_normal) >= -rounding
    and (place - @solid.line.start).dot(@solid.line.axis) <= @solid.line.length + rounding
}

pub type Joint {
  tube: Tube,
  host: Tube,
  body: Cylinder,  // The half of the tube that starts at this joint.
  pub readonly wall: F64,
  seam: Vector,
  quarter_turn: Vector,  // The direction of the bearing (0, 1).
  obstacles: List<Obstacle>,
  oval_half: Obstacle?,  // The host's, which this end has to stay clear of.
}
  claim @is_cut_to_fit(@host)

pub spec fn Joint.is_cut_to_fit(self, other: Tube) -> Bool {
  opaque
  any obstacle in @obstacles { obstacle.tube == other }
}

// `earlier` is the tubes that this end is cut to fit, of which its host is one.
pub fn Joint.new(layout: Layout, tube: Tube, end: End, wall: F64, earlier: [Tube]) -> Joint {
  require host_of(tube, end) is some(first) and earlier.has(first)
  claim every other: Tube { result.is_cut_to_fit(other) == earlier.has(other) }

  // The seam is square to the tube and faces neither left nor right, which leaves two choices.
  var seam = layout.center_line(tube).axis.cross(leftward)
  faces_away = if tube.seam == :top { seam.z < 0.0 } else { seam.x > 0.0 }
  if faces_away { seam = -seam }
  seam = seam / cylinder.length_of(seam)

  body = layout.half(tube, end)
  host = host_of(tube, end) else panic("that's required")
  Joint {
    tube,
    host,
    body,
    wall,
    seam,
    quarter_turn: seam.cross(body.line.axis),
    obstacles: earlier.map(other => Obstacle.new(layout, other, host)),
    oval_half: Obstacle.oval_half(layout, host),
  }
}

pub fn Joint.section(self) -> Section { @body.section }

// The sides that the four alignment marks are on, from the seam rightward.
pub fn Joint.marks(self) -> [Side; 4] {
  second: Side = if @quarter_turn.y > 0.0 { :left } else { :right }
  [@tube.seam, second, opposite(@tube.seam), opposite(second)]
}

// A place in the tube's cross section, as an arrow from its center line.
fn Joint.in_space(self, place: Vec2<F64>) -> Vector { @seam * place.x + @quarter_turn * place.y }

spec fn clears(contacts: [Contact], hits: [F64?]) -> Bool {
  every at in 0..min(contacts.size, hits.size) {
    if hits[at] is some(setback) { not (setback > contacts[at].setback) }
  }
}

// Returns the first thing that the wall touches at each bearing, as the tube slides into the joint.
// The whole rim has to land on a round part of the host.
pub fn Joint.contacts(self, bearings: [Bearing]) -> List<Contact> {
  claim if succeeds {
    every contact in result { @is_cut_to_fit(contact.against) }
  }

  // Every obstacle is tried, and the cut is never too shallow to clear one.
  claim if succeeds {
    every earlier in @obstacles { Joint.setbacks(obstacle: earlier) called }
  }

  claim if succeeds {
    every Joint.setbacks returned hits { clears(result, hits) }
  }

  landing = @land(bearings)
  if @touches_oval_half(bearings, landing) { fail OvalHost { tube: @tube, host: @host } }
  if landing.on_host.any(hit => hit is none) { fail Overhang { tube: @tube, host: @host } }
  landing.contacts
}

// What the wall touches first at each bearing, and the setback where it would touch the host alone.
// That's none where it misses the host.
data Landing { contacts: List<Contact>, on_host: List<F64?> }

fn Joint.land(self, bearings: [Bearing]) -> Landing {
  var contacts = List.filled(bearings.size, Contact { setback: -F64.infinity(), against: @host })
  var on_host = List<F64?>()
  for obstacle in @obstacles {
    hits = @setbacks(obstacle, bearings)
    for at, hit in hits {
      if hit is some(setback) and setback > contacts[at].setback {
        contacts[at] = Contact { setback, against: obstacle.tube }
      }
    }

    if obstacle.tube == @host { on_host = hits }
  }

  Landing { contacts, on_host }
}

// A host has to be round where it's met. So no part of the rim may be level with its oval half, and
// that half may not be in the tube's way.
fn Joint.touches_oval_half(self, bearings: [Bearing], landing: Landing) -> Bool {
  some(oval) = @oval_half else return false
  for at, hit in landing.on_host {
    // If the rim runs off the host before it comes level with the oval, that's the fault to report.
    setback = hit else return false

    // The outside of the wall reaches the lowest.
    rim = @body.line.at(setback) + @in_space(@body.section.place(bearings[at]))
    if oval.includes(rim) { return true }
  }

  // An oval that's larger than the rest of the host can be in the way of a tube that lands above
  // it.
  for at, hit in @setbacks(oval, bearings) {
    if hit is some(setback) and setback > landing.contacts[at].setback { return true }
  }

  false
}

// How the tube's cross section looks in an obstacle's: where its center is, and where its axes
// point.
data View { center: Vec2<F64>, seam: Vec2<F64>, quarter_turn: Vec2<F64> }

fn View.arrow(self, own: Vec2<F64>) -> Vec2<F64> { @seam * own.x + @quarter_turn * own.y }
fn View.place(self, own: Vec2<F64>) -> Vec2<F64> { @center + @arrow(own) }

// Returns the setback that clears one obstacle at each bearing, or none where the wall misses it.
//
// This works in the obstacle's cross section, scaled so that even an oval is a circle. There, x is
// the way that the tube leaves it, so a line along the tube keeps its y, and gains `slope` in x for
// each millimeter.
fn Joint.setbacks(self, obstacle: Obstacle, bearings: [Bearing]) -> List<F64?> {
  solid = obstacle.solid
  normal = solid.as_if_round(@body.line.axis).cross(solid.line.axis)
  slope = cylinder.length_of(normal)
  if slope < rounding { return List.filled(bearings.size, none) }

  // Measuring along a scaled axis comes to the same as scaling what's measured.
  y_axis = solid.as_if_round(normal / slope)
  x_axis = solid.as_if_round(solid.line.axis.cross(normal / slope))
  circle_radius = solid.radius_as_if_round()
  offset = @body.line.start - solid.line.start
  view = View {
    center: vec2(offset.dot(x_axis), offset.dot(y_axis)),
    seam: vec2(@seam.dot(x_axis), @seam.dot(y_axis)),
    quarter_turn: vec2(@quarter_turn.dot(x_axis), @quarter_turn.dot(y_axis)),
  }

  spoke_lengths = libm.lengths(bearings.map(bearing => view.arrow(bearing)))
  rim = List.filled_by(bearings.size, at => {
    @first_touch(view, bearings[at], spoke_lengths[at], circle_radius)
  })

  half_chords = Libm.sqrt(rim.map(place => circle_radius.powi(2) - view.place(place).y.powi(2)))

  List.filled_by(bearings.size, at => {
    if half_chords[at].is_nan() { return none }
    setback = (half_chords[at] - view.place(rim[at]).x) / slope

    // The circle stands for an endless tube, and the line is endless too.
    landing = @body.line.at(setback) + @in_space(rim[at])
    if obstacle.includes(landing) and setback <= @body.line.length { setback } else { none }
  })
}

// Returns the place in the tube's wall that first touches the circle. That's where the line through
// the wall would be a tangent, or else at the nearer face of the wall.
fn Joint.first_touch(
  self,
  view: View,
  bearing: Bearing,
  spoke_length: F64,
  circle_radius: F64,
) -> Vec2<F64> {
  outside = @body.section.place(bearing)

  // Where a joint is square, the whole wall touches at once, and the outside is what could
  // overhang.
  if spoke_length < rounding { return outside }

  spoke = view.arrow(bearing)
  if spoke.y == 0.0 {
    return if spoke.x > 0.0 { outside - bearing * @wall } else { outside }
  }

  tangent_y = -circle_radius * spoke.y.sign() * spoke.x / spoke_length
  outside - bearing * ((view.place(outside).y - tangent_y) / spoke.y).clamp(0.0, @wall)
}
