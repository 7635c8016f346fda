// Works out every tube of a frame. If any one can't be made, there's no plan at all.
import ./assembly { BadOrder }
import ./frame { Frame, Tubing }
import ./joint { Joint }
import ./layout { Layout }
import ./mm { Distance, Mm }
import ./parts { End, Side, Tube, host }
import ./stock { Blank, Shape, Trim, Unfit }
import ./tracing { Miter }

// A finished tube. An end with no miter is cut square, and is its own base line.
pub data Piece {
  tube: Tube,
  tubing: Tubing,
  start: Miter?,
  finish: Miter?,
  between_base_lines: Mm,
  trim: Trim? = none,  // It's none if the builder didn't describe the stock.
}

pub data UnfitStock { tube: Tube, reason: Unfit, min_butt: Distance }

UnfitStock is Shown {
  fn text(self) -> Text {
    match @reason {
      :too_short(needed) => "{@tube.name} needs stock that's at least {needed} long"
      :too_little_butt(end, left) => {
        butt = "{@tube.name}'s {@tube.side_of(end).name} butt"
        "the cut would leave {max(left, 0)} of {butt}, and min_butt is {@min_butt}"
      }
      :butt_too_long(end) =>
        "{@tube.name}'s {@tube.side_of(end).name} butt would run into the cut at its thin end"
    }
  }
}

// Whether this much is left of a butt at the given end, after what's sawn off and what's filed
// away.
spec fn keeps_butt(piece: Piece, end: End, min_butt: Distance) -> Bool {
  some(butt) = piece.tubing.butt_at(piece.tube.side_of(end)) else return true
  some(trim) = piece.trim else return false
  sawn_off = if end == :start { trim.off_start } else { trim.off_finish }
  sawn_off >= 0 and butt.length - sawn_off - piece.depth(end) >= min_butt
}

// Returns the tubes in the order of assembly.
pub fn pieces(frame: Frame) -> List<Piece> {
  claim if succeeds { result.map(piece => piece.tube) == frame.order }
  claim (fails BadOrder(_)) == not assembly.is_good_order(frame.order, frame.tubes())
  claim if fails BadOrder(reason) { reason.is_true_of(frame.order, frame.tubes()) }
  claim if succeeds {
    every piece in result {
      piece.tubing == frame.tubing(piece.tube)
        and keeps_butt(piece, :start, frame.min_butt)
        and keeps_butt(piece, :finish, frame.min_butt)
    }
  }

  assembly.check_order(frame.order, frame.tubes())
  layout = Layout.of(frame)
  frame.order.map(tube => cut_from_stock(mitered(frame, layout, tube), frame.min_butt))
}

fn mitered(frame: Frame, layout: Layout, tube: Tube) -> Piece {
  claim if succeeds { result.tube == tube and result.tubing == frame.tubing(tube) }

  start = miter(frame, layout, tube, :start)
  finish = miter(frame, layout, tube, :finish)
  setbacks = (start?.setback else 0.0) + (finish?.setback else 0.0)
  between_base_lines = mm.nearest(layout.cylinder(tube).length - setbacks)
  Piece { tube, tubing: frame.tubing(tube), start, finish, between_base_lines }
}

fn miter(frame: Frame, layout: Layout, tube: Tube, end: End) -> Miter? {
  if host(tube, end) is none { return none }

  earlier = assembly.cut_to_fit(frame.order, tube, end)
  wall = frame.tubing(tube).wall_at(tube.side_of(end))
  joint = Joint.new(layout, tube, end, F64(wall), earlier)
  tracing.trace(joint, frame.tolerance)
}

fn cut_from_stock(take piece: Piece, min_butt: Distance) -> Piece {
  claim if succeeds {
    result.tube == (old piece).tube and result.tubing == (old piece).tubing
  }

  claim if succeeds {
    keeps_butt(result, :start, min_butt) and keeps_butt(result, :finish, min_butt)
  }

  some(bought) = piece.tubing.stock else return piece
  blank = Blank {
    length: bought.length,
    start_butt: piece.tubing.butt_at(piece.tube.start)?.length,
    finish_butt: piece.tubing.butt_at(piece.tube.finish)?.length,
  }

  shape = Shape {
    start_depth: piece.depth(:start),
    whole_middle: piece.between_base_lines,
    finish_depth: piece.depth(:finish),
  }

  trim = stock.trim(blank, shape, min_butt) catch reason {
    fail UnfitStock { tube: piece.tube, reason, min_butt }
  }

  Piece { ..piece, trim }
}

pub fn Piece.miter(self, end: End) -> Miter? {
  match end {
    :start => @start
    :finish => @finish
  }
}

pub fn Piece.is_mitered(self) -> Bool { @start is not none or @finish is not none }

fn Piece.depth(self, end: End) -> Mm { @miter(end)?.depth else 0 }

pub fn Piece.tip_to_tip(self) -> Mm { @between_base_lines + @depth(:start) + @depth(:finish) }

// The distance from one cut to the other, along the line that joins their marks on this side.
pub fn Piece.between_cuts(self, side: Side) -> Mm {
  @between_base_lines + height_at(@start, side) + height_at(@finish, side)
}

fn height_at(end: Miter?, side: Side) -> Mm {
  some(cut) = end else return 0
  mark = cut.template.points.first_where(point => point.mark == side)
    else panic("a template has all four of its tube's marks")
  mark.height
}
