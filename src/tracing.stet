// Traces a joint all the way round, and turns it into a template.
//
// Where a second tube takes over a cut, the curve has a corner or a sheer step, which a few samples
// could miss. So the whole curve is surveyed closely first, and the template is fitted to that. A
// quarter of the tolerance goes on the survey's spacing, half on the fit, and the rest on rounding.
//
// The survey is of the bare tube, so the paper can't change a length or a refusal. Its points are
// then spread out along the sheet, and wrapping that round the tube only brings them closer again.
import vectors { Vec2, vec2 }
import ./frame { Tolerance }
import ./joint { Contact, Joint }
import ./libm
import ./mm { Mm }
import ./paper { Paper, allowances, width_to_wrap }
import ./parts { Side, Tube }
import ./section { Bearing }
import ./template { Coordinate, Point, Template }

pub data Miter {
  template: Template,
  setback: F64,       // From the middle of the joint to the base line, where the cut is deepest.
  depth: Coordinate,  // From the base line to the tube's tip.
  touches: List<Tube>,
  joint: ProofOnly<Joint>,
  survey: ProofOnly<List<Point>>,
}

// Whether the template is within half the tolerance of the survey, and the depth is that of the
// survey's highest point, with none of the template above it.
pub spec fn Miter.is_true_to_survey(self, tolerance: Tolerance) -> Bool {
  opaque
  @template.follows(@survey, Mm(tolerance).div(2, :down))
    and (any point in @survey { point.height == @depth })
    and (every point in @survey { point.height <= @depth })
    and (every point in @template.points { point.height <= @depth })
}

// A loose tolerance gives a rough template, but the tube's lengths are still measured this closely.
const widest_spacing = 0.1

// The butt is measured from the base line, which a narrow notch could dip below between samples.
const base_spacing = 0.01

// Samples this close round the tube are on the two sides of a sheer step.
const step_width = 0.0001

data Sample { bearing: Bearing, around: F64, contact: Contact, mark: Side? = none }

spec fn are_on(samples: [Sample], joint: Joint) -> Bool {
  every sample in samples { joint.is_cut_to_fit(sample.contact.against) }
}

pub fn trace(joint: Joint, tolerance: Tolerance, paper: Paper) -> Miter {
  claim if succeeds { identical(result.joint, joint) }
  claim if succeeds { result.is_true_to_survey(tolerance) }
  claim before Joint.contacts(probed, _) { identical(probed, joint) }
  claim if succeeds {
    every tube in result.touches { joint.is_cut_to_fit(tube) }
  }

  // The template is drawn for this paper, and no other.
  claim before allowances(_, thickness) { thickness == paper }
  claim before width_to_wrap(_, thickness) { thickness == paper }

  samples = survey(joint, min(F64(tolerance) / 4.0, widest_spacing))
  setback = deepest_setback(samples)

  extra = allowances(samples.map(sample => sample.bearing), paper)
  points = List.filled_by(samples.size, at => Point {
    around: mm.nearest(samples[at].around + extra[at]),
    height: mm.nearest(setback - samples[at].contact.setback),
    mark: samples[at].mark,
  })

  touched = samples.map(sample => sample.contact.against)
  tip = points.max_by(point => point.height) else panic("it has the four marks")
  Miter {
    template: Template.through(
      points,
      mm.nearest(width_to_wrap(joint.section(), paper)),
      Mm(tolerance).div(2, :down),
    ),
    setback,
    depth: tip.height,
    touches: Tube.all.filter(tube => touched.has(tube)),
    joint: proof_only(joint),
    survey: proof_only(points),
  }
}

// Starts from the four marks, and halves every gap that's longer than `spacing` on the tube.
fn survey(joint: Joint, spacing: F64) -> List<Sample> {
  claim if succeeds { are_on(result, joint) }

  var samples = probe(joint, [vec2(1.0, 0.0), vec2(0.0, 1.0), vec2(-1.0, 0.0), vec2(0.0, -1.0)])
  for at, side in joint.marks() { samples[at].mark = side }

  // The seam is here twice while there are gaps to fill, so that the last quarter has an end.
  samples.push(Sample { ..samples[0], around: joint.section().perimeter() })
  var gaps: List<(Size, Size)> = [(0, 1), (1, 2), (2, 3), (3, 4)]
  while not gaps.is_empty() {
    invariant are_on(samples, joint)

    middles = probe(joint, bisect(samples, gaps))
    var halves = List<(Size, Size)>()
    for at, (left, right) in gaps {
      halves.extend([(left, samples.size), (samples.size, right)])
      samples.push(middles[at])
    }

    gaps = too_long(samples, halves, spacing)
  }

  samples.remove(4)
  samples.sort_by(sample => sample.around)
  samples
}

fn probe(joint: Joint, bearings: [Bearing]) -> List<Sample> {
  claim if succeeds { are_on(result, joint) }

  distances = joint.section().distances_around(bearings)
  contacts = joint.contacts(bearings)
  List.filled_by(bearings.size, at => Sample {
    bearing: bearings[at],
    around: distances[at],
    contact: contacts[at],
  })
}

// Returns the bearing halfway across each gap.
fn bisect(samples: [Sample], gaps: [(Size, Size)]) -> List<Bearing> {
  sums = gaps.map(((left, right)) => samples[left].bearing + samples[right].bearing)
  lengths = libm.lengths(sums)
  List.filled_by(sums.size, at => sums[at] / lengths[at])
}

fn too_long(samples: [Sample], gaps: [(Size, Size)], spacing: F64) -> List<(Size, Size)> {
  spans = gaps.map(((left, right)) => samples[right].unrolled() - samples[left].unrolled())
  lengths = libm.lengths(spans)
  deepest = deepest_setback(samples)
  var found = List<(Size, Size)>()
  for at, (left, right) in gaps {
    is_near_base = samples[left].contact.setback > deepest - widest_spacing
    limit = if is_near_base { min(spacing, base_spacing) } else { spacing }
    if lengths[at] > limit and spans[at].x > step_width { found.push((left, right)) }
  }

  found
}

fn deepest_setback(samples: [Sample]) -> F64 {
  deepest = samples.max_by(sample => sample.contact.setback) else panic("it has the four marks")
  deepest.contact.setback
}

fn Sample.unrolled(self) -> Vec2<F64> { vec2(@around, -@contact.setback) }
