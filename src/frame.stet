// What the builder enters. README.md describes each field.
import json { Json }
import ./mm { Distance, Length, Mm }
import ./parts { Tube }

// A template's coordinates are in thousandths, so it couldn't keep to much less than this.
pub type Tolerance = Mm where 0.005 <= it <= 10_000
pub type Diameter = Mm where 1 <= it <= 500
pub type Degrees = F64 where 0.0 < it < 180.0, "must be between 0 and 180 degrees"

pub data Tubing { diameter: Diameter, wall: Length }
  where wall * 2 < diameter, "the wall must be less than half the diameter"

pub data Shell { width: Length, tubing: Tubing }

// The head tube or the seat tube. Its angle is from the ground behind it.
pub data Upright { length: Length, angle: Degrees, tubing: Tubing }

pub data DownTube { above_head_tube_bottom: Distance, tubing: Tubing }
pub data TopTube { below_head_tube_top: Distance, below_seat_tube_top: Distance, tubing: Tubing }

pub data Frame {
  tolerance: Tolerance,
  order: List<Tube>,
  stack: Length,
  reach: Length,
  shell: Shell,
  head_tube: Upright,
  seat_tube: Upright,
  down_tube: DownTube,
  top_tube: TopTube,
}

Frame is Json

pub fn read(source: [u8]) -> Frame { json.decode_strict<Frame>(source) }

pub fn Frame.tubes(self) -> List<Tube> { [:shell, :head_tube, :seat_tube, :down_tube, :top_tube] }

pub fn Frame.tubing(self, tube: Tube) -> Tubing {
  match tube {
    :shell => @shell.tubing
    :head_tube => @head_tube.tubing
    :seat_tube => @seat_tube.tubing
    :down_tube => @down_tube.tubing
    :top_tube => @top_tube.tubing
  }
}
