// Works out every tube of a frame. If any one can't be made, there's no plan at all.
import ./assembly { BadOrder }
import ./frame { Frame, Tubing }
import ./joint { Joint }
import ./layout { Layout }
import ./mm { Distance, Mm }
import ./parts { End, PerEnd, Side, Tube, host_of, per_end }
import ./stock { Blank, Shape, Span, Trim, Unfit }
import ./tracing { Miter }

// A finished tube. An end with no miter is cut square, and is its own base line.
pub data Piece {
  tube: Tube,
  tubing: Tubing,
  miter: PerEnd<Miter?>,
  between_base_lines: Mm,
  trim: Trim? = none,  // It's none if the builder didn't describe the stock.
}

pub data UnfitStock { tube: Tube, reason: Unfit, min_butt: Distance }

UnfitStock is Shown {
  fn text(self) -> Text {
    match @reason {
      :too_short(needed) => "{@tube.name} needs stock that's at least {needed} long"
      :too_little_butt(end, left) => {
        butt = "{@tube.name}'s {@tube.side_of(end).name} butt"
        fault = if left < 0 { "go {-left} past" } else { "leave {left} of" }
        "the cut would {fault} {butt}, and min_butt is {@min_butt}"
      }
      :butt_too_long(end) =>
        "{@tube.name}'s {@tube.side_of(end).name} butt would run into the cut at its thin end"
    }
  }
}

// Whether this end was traced against just the earlier tubes of its joint, with its own wall, and
// to the builder's tolerance. Only an end that has no host is left square.
spec fn is_right_cut(cut: Miter?, frame: Frame, tube: Tube, end: End) -> Bool {
  opaque
  some(traced) = cut else return host_of(tube, end) is none
  (every other: Tube {
    traced.joint.is_cut_to_fit(other)
      == (tube.meets(end, other) and assembly.is_before(frame.order, other, tube))
  })
    and (every other in traced.touches { assembly.is_before(frame.order, other, tube) })
    and traced.is_true_to_survey(frame.tolerance)
    and identical(traced.joint.wall, F64(frame.tubing(tube).wall_at(tube.side_of(end))))
}

spec fn has_right_cuts(piece: Piece, frame: Frame) -> Bool {
  is_right_cut(piece.miter.start, frame, piece.tube, :start)
    and is_right_cut(piece.miter.finish, frame, piece.tube, :finish)
}

// The rules on butts are stated twice, on purpose. stock.stet's butt_left, shorter_butt and
// is_sound judge `trim` by the Blank and the Shape that it's given. The ones here judge a Piece by
// the tubing that the builder entered, so they also catch a slip in making that Blank or Shape,
// such as a butt at the wrong end. is_safe is the same rule as is_sound, but goes by what's left at
// each end, and not by positions along the stock.

// What's left of the butt at this end, after what's sawn off and what's filed away.
spec fn butt_left(piece: Piece, end: End, sawn_off: Mm) -> Mm? {
  some(butt) = piece.tubing.butt_at(piece.tube.side_of(end)) else return none
  butt.length - sawn_off - piece.depth(end)
}

// What's sawn off the finish of the stock, if this much is sawn off its start.
spec fn off_finish(piece: Piece, off_start: Mm) -> Mm {
  (piece.tubing.stock?.length else 0)
    - off_start
    - piece.depth(:start)
    - piece.between_base_lines
    - piece.depth(:finish)
}

// Whether the tube lies within its stock, with enough of each butt, and no butt in the far cut.
spec fn is_safe(piece: Piece, min_butt: Distance, off_start: Mm) -> Bool {
  every end: End {
    sawn_off = if end == :start { off_start } else { off_finish(piece, off_start) }
    sawn_off >= 0
      and (if butt_left(piece, end, sawn_off) is some(left) {
        min_butt <= left <= piece.between_base_lines
      })
  }
}

// It's 0 for stock that has no butts.
spec fn shorter_butt(piece: Piece, off_start: Mm) -> Mm {
  start = butt_left(piece, :start, off_start)
  finish = butt_left(piece, :finish, off_finish(piece, off_start))
  min(start else finish else 0, finish else start else 0)
}

// Whether the trim is safe, its figures are true, and no safe one has a longer shorter butt.
spec fn is_well_trimmed(piece: Piece, min_butt: Distance) -> Bool {
  opaque
  some(trim) = piece.trim else return piece.tubing.stock is none
  piece.tubing.stock is not none
    and is_safe(piece, min_butt, trim.sawn_off.start)
    and trim.sawn_off.finish == off_finish(piece, trim.sawn_off.start)
    and trim.butt_left.start == butt_left(piece, :start, trim.sawn_off.start)
    and trim.butt_left.finish == butt_left(piece, :finish, trim.sawn_off.finish)
    and (every other: Span {
      if is_safe(piece, min_butt, other) {
        shorter_butt(piece, other) <= shorter_butt(piece, trim.sawn_off.start)
      }
    })
}

// Stock with no butts and just one oval has nothing sawn off that end, since it was bought oval.
spec fn keeps_its_only_oval(piece: Piece) -> Bool {
  opaque
  some(bought) = piece.tubing.stock else return true
  [oval] = piece.tubing.ovals else return true
  if bought.butts.is_empty() {
    (if oval.at == piece.tube.start { piece.trim?.sawn_off.start == 0 })
      and (if oval.at == piece.tube.finish { piece.trim?.sawn_off.finish == 0 })
  }
}

spec fn has_no_safe_trim(piece: Piece, min_butt: Distance) -> Bool {
  piece.tubing.stock is not none
    and (every off_start: Span { not is_safe(piece, min_butt, off_start) })
}

// Returns the tubes in the order of assembly.
pub fn pieces(frame: Frame) -> List<Piece> {
  claim if succeeds { result.map(piece => piece.tube) == frame.order }
  claim (fails BadOrder(_)) == not assembly.is_good_order(frame.order, frame.tubes())
  claim if fails BadOrder(reason) { reason.is_true_of(frame.order, frame.tubes()) }
  claim if fails BadOrder(:before_host(_, _)) { assembly.has_each_once(frame.order, frame.tubes()) }
  claim if succeeds {
    every piece in result {
      piece.tubing == frame.tubing(piece.tube) and is_well_trimmed(piece, frame.min_butt)
    }
  }

  claim if succeeds {
    every piece in result { has_right_cuts(piece, frame) }
  }

  claim if succeeds {
    every piece in result { keeps_its_only_oval(piece) }
  }

  // Every template is drawn for the builder's paper.
  claim before tracing.trace(_, _, thickness) { thickness == frame.paper }

  // The refusal names the tube that was traced last, and there's no safe way to cut that one.
  claim if fails UnfitStock(unfit) {
    last mitered returned piece
      and piece.tube == unfit.tube
      and piece.tubing == frame.tubing(unfit.tube)
      and has_no_safe_trim(piece, frame.min_butt)
  }

  assembly.check_order(frame.order, frame.tubes())
  layout = Layout.of(frame)
  frame.order.map(tube => cut_from_stock(mitered(frame, layout, tube), frame.min_butt))
}

fn mitered(frame: Frame, layout: Layout, tube: Tube) -> Piece {
  claim if succeeds {
    result.tube == tube and result.tubing == frame.tubing(tube) and result.trim is none
  }

  claim if succeeds { has_right_cuts(result, frame) }

  cuts = per_end(end => miter(frame, layout, tube, end))
  setbacks = (cuts.start?.setback else 0.0) + (cuts.finish?.setback else 0.0)
  between_base_lines = mm.nearest(layout.center_line(tube).length - setbacks)
  Piece { tube, tubing: frame.tubing(tube), miter: cuts, between_base_lines }
}

fn miter(frame: Frame, layout: Layout, tube: Tube, end: End) -> Miter? {
  claim if succeeds { is_right_cut(result, frame, tube, end) }

  if host_of(tube, end) is none { return none }

  earlier = assembly.cut_to_fit(frame.order, tube, end)
  wall = frame.tubing(tube).wall_at(tube.side_of(end))
  joint = Joint.new(layout, tube, end, F64(wall), earlier)
  tracing.trace(joint, frame.tolerance, frame.paper)
}

fn cut_from_stock(take piece: Piece, min_butt: Distance) -> Piece {
  proved require piece.trim is none
  claim if succeeds { identical(result, Piece { ..old piece, trim: result.trim }) }
  claim if succeeds { is_well_trimmed(result, min_butt) }
  claim if succeeds { keeps_its_only_oval(result) }
  claim if fails UnfitStock(unfit) {
    unfit.tube == (old piece).tube and has_no_safe_trim(old piece, min_butt)
  }

  some(bought) = piece.tubing.stock else return piece
  blank = Blank {
    length: bought.length,
    butt: per_end(
      end => piece.tubing.butt_at(piece.tube.side_of(end)).map(butt => Span(butt.length))
    ),
    is_oval: per_end(end => piece.tubing.oval_at(piece.tube.side_of(end)) is not none),
  }

  shape = Shape {
    depth: per_end(end => Span(piece.depth(end))),
    between_base_lines: piece.between_base_lines,
  }

  trim = stock.trim(blank, shape, min_butt) catch reason {
    fail UnfitStock { tube: piece.tube, reason, min_butt }
  }

  Piece { ..piece, trim }
}

pub fn Piece.is_mitered(self) -> Bool { @miter.start is not none or @miter.finish is not none }

fn Piece.depth(self, end: End) -> Mm { @miter.at(end)?.depth else 0 }

pub fn Piece.tip_to_tip(self) -> Mm { @between_base_lines + @depth(:start) + @depth(:finish) }

// The distance from one cut to the other, along the line that joins their marks on this side.
pub fn Piece.between_cuts(self, side: Side) -> Mm {
  @between_base_lines + height_at(@miter.start, side) + height_at(@miter.finish, side)
}

fn height_at(end: Miter?, side: Side) -> Mm {
  some(cut) = end else return 0
  mark = cut.template.points.first_where(point => point.mark == side)
    else panic("a template has all four of its tube's marks")
  mark.height
}
