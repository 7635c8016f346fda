// What the builder enters. README.md describes each field.
import json { Json }
import ./mm { Distance, Length, Mm }
import ./parts { Side, Tube }

// A template's coordinates are in thousandths, so it couldn't keep to much less than this.
pub type Tolerance = Mm where 0.005 <= it <= 10_000
pub type Diameter = Mm where 1 <= it <= 500
pub type Degrees = F64 where 0.0 < it < 180.0, "must be between 0 and 180 degrees"

// A thickened end, named by the end of the finished tube that it will be.
pub data Butt { at: Side, length: Length, wall: Length }

// The tube as it was bought.
pub data Stock { length: Length, butts: List<Butt> = [] }
  where butts.size < 2 or (butts.size == 2 and butts[0].at != butts[1].at),
    "each end may have only one butt",
    butts.size < 2 or butts[0].length + butts[1].length <= length, "the butts overlap",
    butts.all(butt => butt.length <= length), "a butt is longer than the stock"

// `wall` is the thickness wherever there's no butt.
pub data Tubing { diameter: Diameter, wall: Length, stock: Stock? = none }
  where wall * 2 < diameter, "the wall must be less than half the diameter",
    stock is not some(bought)
      or bought.butts.all(butt => wall < butt.wall and butt.wall * 2 < diameter),
    "a butt's wall must be thicker than the tube's, and less than half the diameter"

pub fn Tubing.butt_at(self, end: Side) -> Butt? {
  claim if @stock is some(bought) {
    every butt in bought.butts { (result == butt) == (butt.at == end) }
  }

  claim if result is some(butt) { @stock is some(bought) and bought.butts.has(butt) }

  some(stock) = @stock else return none
  stock.butts.first_where(butt => butt.at == end)
}

pub fn Tubing.wall_at(self, end: Side) -> Length { @butt_at(end)?.wall else @wall }

pub data Shell { width: Length, tubing: Tubing }

// The head tube or the seat tube. Its angle is from the ground behind it.
pub data Upright { length: Length, angle: Degrees, tubing: Tubing }

pub data DownTube { above_head_tube_bottom: Distance, tubing: Tubing }
pub data TopTube { below_head_tube_top: Distance, below_seat_tube_top: Distance, tubing: Tubing }

// A stay's center line runs from `offset` beside the frame's middle toward the axle, and stops
// short of it by the length of its dropout.
pub data Chainstays { offset: Distance, dropout: Distance, tubing: Tubing }

pub data Seatstays {
  below_seat_tube_top: Distance,
  offset: Distance,
  dropout: Distance,
  tubing: Tubing,
}

pub type Drop = Mm where -10_000 <= it <= 10_000

pub data Rear {
  axle_distance: Length,
  drop: Drop,
  spacing: Length,
  chainstays: Chainstays,
  seatstays: Seatstays,
} where -axle_distance < drop < axle_distance, "the drop must be less than the axle's distance"

pub data Frame {
  tolerance: Tolerance,
  min_butt: Distance = 40,
  order: List<Tube>,
  stack: Length,
  reach: Length,
  shell: Shell,
  head_tube: Upright,
  seat_tube: Upright,
  down_tube: DownTube,
  top_tube: TopTube,
  rear: Rear? = none,  // Without it, only the main triangle is made.
}

Frame is Json

pub data NoSuchEnd { tube: Tube, end: Side }

NoSuchEnd is Shown {
  fn text(self) -> Text {
    "{@tube.name} has a butt at {@end.name}, but its ends are {@tube.start.name} and {@tube.finish.name}"
  }
}

pub fn read(source: [u8]) -> Frame {
  frame = json.decode_strict<Frame>(source)
  for tube in frame.tubes() {
    some(stock) = frame.tubing(tube).stock else continue
    for butt in stock.butts {
      if butt.at != tube.start and butt.at != tube.finish { fail NoSuchEnd { tube, end: butt.at } }
    }
  }

  frame
}

pub fn Frame.tubes(self) -> List<Tube> {
  if @rear is none {
    [:shell, :head_tube, :seat_tube, :down_tube, :top_tube]
  } else {
    copy Tube.all[..]
  }
}

pub fn Frame.tubing(self, tube: Tube) -> Tubing {
  match tube {
    :shell => @shell.tubing
    :head_tube => @head_tube.tubing
    :seat_tube => @seat_tube.tubing
    :down_tube => @down_tube.tubing
    :top_tube => @top_tube.tubing
    :left_chainstay | :right_chainstay => @rear?.chainstays.tubing else panic("the frame has stays")
    :left_seatstay | :right_seatstay => @rear?.seatstays.tubing else panic("the frame has stays")
  }
}
