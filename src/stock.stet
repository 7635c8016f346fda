// Where to cut a finished tube from a length of butted stock, whose ends are thicker than its
// middle.
import ./mm { Mm }
import ./parts { End }

pub type Span = Mm where -1_000_000 <= it <= 1_000_000

// A butt is the length of a thickened end, and is none where an end isn't thickened.
pub data Blank {
  length: Span,
  start_butt: Span?,
  finish_butt: Span?,
  is_start_oval: Bool = false,
  is_finish_oval: Bool = false,
}
  where (start_butt else 0) >= 0,
    (finish_butt else 0) >= 0,
    (start_butt else 0) + (finish_butt else 0) <= length

// A finished tube, in three stretches. Each cut's depth runs from its tip to its deepest point.
pub data Shape { start_depth: Span, whole_middle: Span, finish_depth: Span }
  where start_depth >= 0, finish_depth >= 0

// What's sawn off each end of the stock, and how much of each butt is then left beyond its cut.
pub data Trim { off_start: Mm, off_finish: Mm, start_butt_left: Mm?, finish_butt_left: Mm? }

pub type Unfit =
  | too_short(needed: Mm)
  | too_little_butt(End, left: Mm)  // It's negative if the cut goes past the butt.
  | butt_too_long(End)  // It runs into the cut at the other end, which was traced for a thin wall.

// Whether the tube is sound if its tip is `off_start` from the start of the stock. The positions
// here are all measured from there.
pub spec fn is_sound(blank: Blank, shape: Shape, min_butt: Span, off_start: Mm) -> Bool {
  whole_from = off_start + shape.start_depth
  whole_to = whole_from + shape.whole_middle
  off_start >= 0
    and whole_to + shape.finish_depth <= blank.length
    and (if blank.start_butt is some(butt) { whole_from + min_butt <= butt <= whole_to })
    and (if blank.finish_butt is some(butt) {
      whole_from <= blank.length - butt <= whole_to - min_butt
    })
}

// How much of this end's butt is left beyond its cut, with the tube in that position.
pub spec fn butt_left(blank: Blank, shape: Shape, off_start: Mm, end: End) -> Mm? {
  whole_from = off_start + shape.start_depth
  match end {
    :start => blank.start_butt.map(butt => butt - whole_from)
    :finish =>
      blank.finish_butt.map(butt => whole_from + shape.whole_middle - (blank.length - butt))
  }
}

// It's 0 for stock that has no butts.
pub spec fn shorter_butt(blank: Blank, shape: Shape, off_start: Mm) -> Mm {
  start = butt_left(blank, shape, off_start, :start)
  finish = butt_left(blank, shape, off_start, :finish)
  min(start else finish else 0, finish else start else 0)
}

// Places the tube so that its shorter butt is as long as it can be. Stock with no butts is sawn at
// its finish, unless that's its only oval end.
pub fn trim(blank: Blank, shape: Shape, min_butt: Span) -> Trim {
  require min_butt >= 0
  claim if succeeds { is_sound(blank, shape, min_butt, result.off_start) }
  claim if fails {
    every off_start: Span { not is_sound(blank, shape, min_butt, off_start) }
  }

  claim if succeeds {
    result.start_butt_left == butt_left(blank, shape, result.off_start, :start)
      and result.finish_butt_left == butt_left(blank, shape, result.off_start, :finish)
  }

  claim if succeeds {
    every other: Span {
      if is_sound(blank, shape, min_butt, other) {
        shorter_butt(blank, shape, other) <= shorter_butt(blank, shape, result.off_start)
      }
    }
  }

  claim if succeeds and blank.start_butt is none and blank.finish_butt is none {
    if blank.is_finish_oval and not blank.is_start_oval {
      result.off_finish == 0
    } else {
      result.off_start == 0
    }
  }

  claim if succeeds {
    result.off_start
        + shape.start_depth
        + shape.whole_middle
        + shape.finish_depth
        + result.off_finish
      == blank.length
  }

  needed = shape.start_depth + shape.whole_middle + shape.finish_depth
  spare = blank.length - needed
  if spare < 0 { fail Unfit.too_short(needed) }

  // What would be left of each butt if nothing were sawn off its end.
  start_most = blank.start_butt.map(butt => butt - shape.start_depth)
  finish_most = blank.finish_butt.map(butt => butt - shape.finish_depth)
  ideal: Mm = match (start_most, finish_most) {
    (some(start), some(finish)) => (start - finish + spare).div(2, :floor)
    (some(start), none) => start - shape.whole_middle
    (none, some(finish)) => spare - (finish - shape.whole_middle)
    (none, none) => if blank.is_finish_oval and not blank.is_start_oval { spare } else { 0 }
  }

  off_start = ideal.clamp(0, spare)
  off_finish = spare - off_start
  start_butt_left = start_most.map(most => most - off_start)
  finish_butt_left = finish_most.map(most => most - off_finish)
  if start_butt_left is some(left) and left < min_butt { fail Unfit.too_little_butt(:start, left) }
  if finish_butt_left is some(left) and left < min_butt {
    fail Unfit.too_little_butt(:finish, left)
  }

  if start_butt_left is some(left) and left > shape.whole_middle {
    fail Unfit.butt_too_long(:start)
  }

  if finish_butt_left is some(left) and left > shape.whole_middle {
    fail Unfit.butt_too_long(:finish)
  }

  Trim { off_start, off_finish, start_butt_left, finish_butt_left }
}
