// Where to cut a finished tube from a length of butted stock, whose ends are thicker than its
// middle.
import ./mm { Mm }
import ./parts { End, PerEnd, per_end }

pub type Span = Mm where -1_000_000 <= it <= 1_000_000

// A butt is the length of a thickened end, and is none where an end isn't thickened.
pub data Blank {
  length: Span,
  butt: PerEnd<Span?>,
  is_oval: PerEnd<Bool> = PerEnd { start: false, finish: false },
}
  where (butt.start else 0) >= 0,
    (butt.finish else 0) >= 0,
    (butt.start else 0) + (butt.finish else 0) <= length

// A finished tube, in three stretches. Each cut's depth runs from its tip to its base line.
pub data Shape { depth: PerEnd<Span>, between_base_lines: Span }
  where depth.start >= 0, depth.finish >= 0

// What's sawn off each end of the stock, and how much of each butt is then left beyond its cut.
pub data Trim { sawn_off: PerEnd<Mm>, butt_left: PerEnd<Mm?> }

pub type Unfit =
  | too_short(needed: Mm)
  | too_little_butt(End, left: Mm)  // It's negative if the cut goes past the butt.
  | butt_too_long(End)  // It runs into the cut at the other end, which was traced for a thin wall.

// The next three functions state the rules on butts for a Blank and a Shape. plan.stet states them
// again for a Piece, and says why.

// Whether the tube is sound if its tip is `off_start` from the start of the stock. The positions
// here are all measured from there.
pub spec fn is_sound(blank: Blank, shape: Shape, min_butt: Span, off_start: Mm) -> Bool {
  whole_from = off_start + shape.depth.start
  whole_to = whole_from + shape.between_base_lines
  off_start >= 0
    and whole_to + shape.depth.finish <= blank.length
    and (if blank.butt.start is some(butt) { whole_from + min_butt <= butt <= whole_to })
    and (if blank.butt.finish is some(butt) {
      whole_from <= blank.length - butt <= whole_to - min_butt
    })
}

// How much of this end's butt is left beyond its cut, with the tube in that position.
pub spec fn butt_left(blank: Blank, shape: Shape, off_start: Mm, end: End) -> Mm? {
  whole_from = off_start + shape.depth.start
  match end {
    :start => blank.butt.start.map(butt => butt - whole_from)
    :finish =>
      blank.butt.finish.map(butt => whole_from + shape.between_base_lines - (blank.length - butt))
  }
}

// It's 0 for stock that has no butts.
pub spec fn shorter_butt(blank: Blank, shape: Shape, off_start: Mm) -> Mm {
  start = butt_left(blank, shape, off_start, :start)
  finish = butt_left(blank, shape, off_start, :finish)
  min(start else finish else 0, finish else start else 0)
}

// Places the tube so that its shorter butt is as long as it can be. Stock with no butts is sawn at
// its finish, unless that's its only oval end.
pub fn trim(blank: Blank, shape: Shape, min_butt: Span) -> Trim {
  require min_butt >= 0
  claim if succeeds { is_sound(blank, shape, min_butt, result.sawn_off.start) }
  claim if fails {
    every off_start: Span { not is_sound(blank, shape, min_butt, off_start) }
  }

  claim if succeeds {
    result.butt_left.start == butt_left(blank, shape, result.sawn_off.start, :start)
      and result.butt_left.finish == butt_left(blank, shape, result.sawn_off.start, :finish)
  }

  claim if succeeds {
    every other: Span {
      if is_sound(blank, shape, min_butt, other) {
        shorter_butt(blank, shape, other) <= shorter_butt(blank, shape, result.sawn_off.start)
      }
    }
  }

  claim if succeeds and blank.butt.start is none and blank.butt.finish is none {
    if blank.is_oval.finish and not blank.is_oval.start {
      result.sawn_off.finish == 0
    } else {
      result.sawn_off.start == 0
    }
  }

  claim if succeeds {
    result.sawn_off.start
        + shape.depth.start
        + shape.between_base_lines
        + shape.depth.finish
        + result.sawn_off.finish
      == blank.length
  }

  needed = shape.depth.start + shape.between_base_lines + shape.depth.finish
  spare = blank.length - needed
  if spare < 0 { fail Unfit.too_short(needed) }

  sawn_off = share_spare(blank, shape, spare)
  trimmed = Trim { sawn_off, butt_left: measure_butts(blank, shape, sawn_off) }
  check_butts(trimmed, shape, min_butt)
  trimmed
}

// Chooses how much of the spare length to saw off each end.
fn share_spare(blank: Blank, shape: Shape, spare: Mm) -> PerEnd<Mm> {
  unsawn = measure_butts(blank, shape, PerEnd { start: 0, finish: 0 })
  ideal: Mm = match (unsawn.start, unsawn.finish) {
    (some(start), some(finish)) => (start - finish + spare).div(2, :floor)
    // A single butt loses only what would reach past the far base line.
    (some(start), none) => start - shape.between_base_lines
    (none, some(finish)) => spare - (finish - shape.between_base_lines)
    (none, none) => if blank.is_oval.finish and not blank.is_oval.start { spare } else { 0 }
  }

  off_start = ideal.clamp(0, spare)
  PerEnd { start: off_start, finish: spare - off_start }
}

// Returns how much of each butt is left beyond its cut.
fn measure_butts(blank: Blank, shape: Shape, sawn_off: PerEnd<Mm>) -> PerEnd<Mm?> {
  per_end(end => blank.butt.at(end).map(butt => butt - sawn_off.at(end) - shape.depth.at(end)))
}

// A butt that's too short is reported ahead of one that's too long, and the start's ahead of the
// finish's.
fn check_butts(trimmed: Trim, shape: Shape, min_butt: Span) {
  for end in End.all {
    some(left) = trimmed.butt_left.at(end) else continue
    if left < min_butt { fail Unfit.too_little_butt(end, left) }
  }

  for end in End.all {
    some(left) = trimmed.butt_left.at(end) else continue
    if left > shape.between_base_lines { fail Unfit.butt_too_long(end) }
  }
}
