// Reads each refusal for too little butt back from its message, and compares it with the cut.
import ./mm { Mm }
import ./parts { PerEnd, per_end }
import ./plan { UnfitStock }
import ./stock { Blank, Shape, Span }

type Millimeters = Int where 0 <= it <= 10

// How much of the butt a refusal says is left. It's negative if the cut is said to go past it.
fn stated_butt_left(message: Str) -> Mm {
  words = message.words().list()
  figure = mm.nearest(words[4].to_float() else panic("the refusal gives a figure"))
  if words[3] == "leave" {
    expect words[5] == "of" and figure >= 0
    return figure
  }

  expect words[3] == "go" and words[5] == "past" and figure > 0
  -figure
}

// The cuts are about as deep as the butts are long, so they often end at a butt's edge or past it.
test "a refusal for too little butt says where the cut really ends, and that's too far" (
  depth: PerEnd<Millimeters>,
  butt: PerEnd<Millimeters?>,
  spare: Millimeters,
  min_butt: Millimeters,
) {
  shape = Shape { depth: per_end(end => Span(depth.at(end))), between_base_lines: 500 }
  blank = Blank {
    length: Mm(depth.start + 500 + depth.finish + spare),
    butt: per_end(end => butt.at(end).map(length => Span(length))),
  }

  // Butts that are each 100 longer put the tube in the same place, and are never too short.
  longer = Blank { ..blank, butt: per_end(end => butt.at(end).map(length => Span(length + 100))) }

  placed = stock.trim(longer, shape, 0)
  _ = stock.trim(blank, shape, Mm(min_butt)) catch reason {
    message = "{UnfitStock { tube: :down_tube, reason, min_butt: Mm(min_butt) }}"
    left = stated_butt_left(message)
    expect left < Mm(min_butt)
    expect left + 100
      == if message.contains("rear butt") {
        placed.butt_left.start
      } else {
        placed.butt_left.finish
      }
  }
}
