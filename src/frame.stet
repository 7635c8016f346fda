// What the builder enters. README.md describes each field.
import json { Json }
import ./mm { Distance, Length, Mm }
import ./paper { Paper }
import ./parts { End, Side, Tube, host_of }

// A template's coordinates are in thousandths, so it couldn't keep to much less than this.
pub type Tolerance = Mm where 0.005 <= it <= 10_000
pub type Diameter = Mm where 1 <= it <= 500
pub type Degrees = F64 where 0.0 < it < 180.0, "must be between 0 and 180 degrees"

// A thickened end, named by the end of the finished tube that it will be.
pub data Butt { at: Side, length: Length, wall: Length }

// The tube as it was bought.
pub data Stock { length: Length, butts: List<Butt> = [] }
  where butts.size < 2 or (butts.size == 2 and butts[0].at != butts[1].at),
    "each end may have only one butt",
    butts.size < 2 or butts[0].length + butts[1].length <= length, "the butts overlap",
    butts.all(butt => butt.length <= length), "a butt is longer than the stock"

// An end whose outside is an ellipse. It's `wide` from left to right.
pub data Oval { at: Side, tall: Diameter, wide: Diameter }

// The radius of its sharpest bend, rounded up. A wall has to be thinner, or it would have no
// inside.
fn Oval.tightest_radius(self) -> Mm {
  Mm.units(min(@tall, @wide).units.pow(2).ceil_div(2 * max(@tall, @wide).units))
}

// `wall` is the thickness wherever there's no butt, and `diameter` holds wherever there's no oval.
pub data Tubing { diameter: Diameter, wall: Length, stock: Stock? = none, ovals: List<Oval> = [] }
  where wall * 2 < diameter, "the wall must be less than half the diameter",
    stock is not some(bought)
      or bought.butts.all(butt => wall < butt.wall and butt.wall * 2 < diameter),
    "a butt's wall must be thicker than the tube's, and less than half the diameter",
    ovals.size < 2 or (ovals.size == 2 and ovals[0].at != ovals[1].at),
    "each end may have only one oval"

pub fn Tubing.butt_at(self, end: Side) -> Butt? {
  claim if @stock is some(bought) {
    every butt in bought.butts { (result == butt) == (butt.at == end) }
  }

  claim if result is some(butt) { @stock is some(bought) and bought.butts.has(butt) }

  some(stock) = @stock else return none
  stock.butts.first_where(butt => butt.at == end)
}

pub fn Tubing.wall_at(self, end: Side) -> Length { @butt_at(end)?.wall else @wall }

pub fn Tubing.oval_at(self, end: Side) -> Oval? {
  claim every oval in @ovals { (result == oval) == (oval.at == end) }
  claim if result is some(oval) { @ovals.has(oval) }

  @ovals.first_where(oval => oval.at == end)
}

pub data Shell { width: Length, tubing: Tubing }

// The head tube or the seat tube. Its angle is from the ground behind it.
pub data Upright { length: Length, angle: Degrees, tubing: Tubing }

pub data DownTube { above_head_tube_bottom: Distance, tubing: Tubing }
pub data TopTube { below_head_tube_top: Distance, below_seat_tube_top: Distance, tubing: Tubing }

// A stay's center line runs from `offset` beside the frame's middle toward the axle, and stops
// short of it by the length of its dropout.
pub data Chainstays { offset: Distance, dropout: Distance, tubing: Tubing }

pub data Seatstays {
  below_seat_tube_top: Distance,
  offset: Distance,
  dropout: Distance,
  tubing: Tubing,
}

pub type Drop = Mm where -10_000 <= it <= 10_000

pub data Rear {
  axle_distance: Length,
  drop: Drop,
  spacing: Length,
  chainstays: Chainstays,
  seatstays: Seatstays,
} where -axle_distance < drop < axle_distance, "the drop must be less than the axle's distance"

pub data Frame {
  tolerance: Tolerance,
  paper: Paper = 0,
  min_butt: Distance = 40,
  order: List<Tube>,
  stack: Length,
  reach: Length,
  shell: Shell,
  head_tube: Upright,
  seat_tube: Upright,
  down_tube: DownTube,
  top_tube: TopTube,
  rear: Rear? = none,  // Without it, only the main triangle is made.
}

Frame is Json

pub table Feature | phrase: Str {
  butt            | "a butt"
  oval            | "an oval"
}

pub data NoSuchEnd { tube: Tube, feature: Feature, end: Side }

NoSuchEnd is Shown {
  fn text(self) -> Text {
    ends = "{@tube.start.name} and {@tube.finish.name}"
    "{@tube.name} has {@feature.phrase} at {@end.name}, but its ends are {ends}"
  }
}

pub type BadOval = square_end(Tube, Side) | thick_wall(Tube, Side, wall: Mm, radius: Mm)

BadOval is Shown {
  fn text(self) -> Text {
    match self {
      :square_end(tube, end) => "{tube.name} has an oval at {end.name}, but that end is square"
      :thick_wall(tube, end, wall, radius) => {
        limit = "its oval's tightest radius, {radius}"
        "{tube.name}'s {end.name} wall is {wall}, but must be thinner than {limit}"
      }
    }
  }
}

// Whether the oval is at a mitered end, whose wall is thinner than the smaller size squared over
// twice the larger.
spec fn is_good_oval(oval: Oval, tube: Tube, tubing: Tubing) -> Bool {
  opaque
  smaller = min(oval.tall.units, oval.wide.units)
  larger = max(oval.tall.units, oval.wide.units)
  (any end: End {
    tube.side_of(end) == oval.at and host_of(tube, end) is not none
  }) and tubing.wall_at(oval.at).units * 2 * larger < smaller * smaller
}

pub fn read(source: [u8]) -> Frame {
  claim if succeeds {
    every tube in result.tubes() {
      every oval in result.tubing(tube).ovals { is_good_oval(oval, tube, result.tubing(tube)) }
    }
  }

  frame = json.decode_strict<Frame>(source)
  for tube in frame.tubes() {
    tubing = frame.tubing(tube)
    for oval in tubing.ovals { check_oval(oval, tube, tubing) }

    some(stock) = tubing.stock else continue
    for butt in stock.butts {
      if tube.end_at(butt.at) is none { fail NoSuchEnd { tube, feature: :butt, end: butt.at } }
    }
  }

  frame
}

fn check_oval(oval: Oval, tube: Tube, tubing: Tubing) {
  claim succeeds == is_good_oval(oval, tube, tubing)

  end = tube.end_at(oval.at) else fail NoSuchEnd { tube, feature: :oval, end: oval.at }
  if host_of(tube, end) is none { fail BadOval.square_end(tube, oval.at) }

  (wall, radius) = (tubing.wall_at(oval.at), oval.tightest_radius())
  if wall >= radius { fail BadOval.thick_wall(tube, oval.at, wall, radius) }
}

pub fn Frame.tubes(self) -> List<Tube> {
  if @rear is none {
    [:shell, :head_tube, :seat_tube, :down_tube, :top_tube]
  } else {
    copy Tube.all[..]
  }
}

pub fn Frame.tubing(self, tube: Tube) -> Tubing {
  match tube {
    :shell => @shell.tubing
    :head_tube => @head_tube.tubing
    :seat_tube => @seat_tube.tubing
    :down_tube => @down_tube.tubing
    :top_tube => @top_tube.tubing
    :left_chainstay | :right_chainstay => @rear?.chainstays.tubing else panic("the frame has stays")
    :left_seatstay | :right_seatstay => @rear?.seatstays.tubing else panic("the frame has stays")
  }
}
