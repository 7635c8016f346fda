// Generated ovals, for the mitered ends of any frame.
import ./frame { Frame, Oval }
import ./mm { Mm }
import ./parts { Side, Tube }
import ./samples { tubing_of }

// An oval's sizes, as percentages of its tube's diameter.
const percentages = [100, 80, 110, 70, 120, 90, 60, 130, 50, 140, 40]

type Choice = Int where 0 <= it <= 10

// An oval for one end of a tube. Each size chooses one of those percentages.
pub data Squeeze { tall: Choice, wide: Choice }

fn size(diameter: Mm, choice: Choice) -> Mm {
  (diameter * percentages[choice]).div(100, :down).clamp(1, 500)
}

fn Squeeze.oval(self, at: Side, diameter: Mm) -> Oval {
  Oval { at, tall: size(diameter, @tall), wide: size(diameter, @wide) }
}

const mitered_ends: [(Tube, Side); 7] = [
  (:seat_tube, :bottom),
  (:down_tube, :rear),
  (:down_tube, :front),
  (:top_tube, :rear),
  (:top_tube, :front),
  (:left_chainstay, :front),
  (:left_seatstay, :top),
]

// Leaves an end round if its wall is too thick for the oval, as frame.read would refuse that.
pub fn squeeze_ends(edit frame: Frame, squeezes: [Squeeze?; 7]) {
  for at, (tube, side) in mitered_ends {
    some(squeeze) = squeezes[at] else continue
    edit tubing = tubing_of(edit frame, tube)
    oval = squeeze.oval(side, tubing.diameter)
    (smaller, larger) = (min(oval.tall, oval.wide), max(oval.tall, oval.wide))
    if tubing.wall_at(side).units * 2 * larger.units >= smaller.units * smaller.units { continue }
    tubing.ovals.push(oval)
  }
}
