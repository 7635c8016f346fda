// Reads each refusal for too little butt back from its message, and compares it with the cut.
import ./mm { Mm }
import ./plan { UnfitStock }
import ./stock { Blank, Shape, Span }

type Millimeters = Int where 0 <= it <= 10

// How much of the butt a refusal says is left. It's negative if the cut is said to go past it.
fn stated_butt_left(message: Str) -> Mm {
  words = message.words().list()
  figure = mm.nearest(words[4].to_float() else panic("the refusal gives a figure"))
  if words[3] == "leave" {
    expect words[5] == "of" and figure >= 0
    return figure
  }

  expect words[3] == "go" and words[5] == "past" and figure > 0
  -figure
}

// The cuts are about as deep as the butts are long, so they often end at a butt's edge or past it.
test "a refusal for too little butt says where the cut really ends, and that's too far" (
  depths: [Millimeters; 2],
  butts: [Millimeters?; 2],
  spare: Millimeters,
  min_butt: Millimeters,
) {
  shape = Shape { start_depth: Mm(depths[0]), whole_middle: 500, finish_depth: Mm(depths[1]) }
  blank = Blank {
    length: Mm(depths[0] + 500 + depths[1] + spare),
    start_butt: butts[0].map(length => Span(length)),
    finish_butt: butts[1].map(length => Span(length)),
  }

  // Butts that are each 100 longer put the tube in the same place, and are never too short.
  longer = Blank {
    ..blank,
    start_butt: blank.start_butt.map(length => Span(length + 100)),
    finish_butt: blank.finish_butt.map(length => Span(length + 100)),
  }

  placed = stock.trim(longer, shape, 0)
  _ = stock.trim(blank, shape, Mm(min_butt)) catch reason {
    message = "{UnfitStock { tube: :down_tube, reason, min_butt: Mm(min_butt) }}"
    left = stated_butt_left(message)
    expect left < Mm(min_butt)
    expect left + 100
      == if message.contains("rear butt") {
        placed.start_butt_left
      } else {
        placed.finish_butt_left
      }
  }
}
