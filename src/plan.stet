// Works out every tube of a frame. If any one can't be made, there's no plan at all.
import ./assembly
import ./frame { Frame, Tubing }
import ./joint { Joint }
import ./layout { Layout }
import ./mm { Mm }
import ./parts { End, Side, Tube, host }
import ./tracing { Miter }

// A finished tube. An end with no miter is cut square, and is its own base line.
pub data Piece { tube: Tube, tubing: Tubing, start: Miter?, finish: Miter?, between_base_lines: Mm }

// Returns the tubes in the order of assembly.
pub fn pieces(frame: Frame) -> List<Piece> {
  assembly.check_order(frame.order, frame.tubes())
  layout = Layout.of(frame)
  frame.order.map(tube => piece(frame, layout, tube))
}

fn piece(frame: Frame, layout: Layout, tube: Tube) -> Piece {
  start = miter(frame, layout, tube, :start)
  finish = miter(frame, layout, tube, :finish)
  setbacks = (start?.setback else 0.0) + (finish?.setback else 0.0)
  between_base_lines = mm.nearest(layout.cylinder(tube).length - setbacks)
  Piece { tube, tubing: frame.tubing(tube), start, finish, between_base_lines }
}

fn miter(frame: Frame, layout: Layout, tube: Tube, end: End) -> Miter? {
  if host(tube, end) is none { return none }

  earlier = assembly.cut_to_fit(frame.order, tube, end)
  joint = Joint.new(layout, tube, end, F64(frame.tubing(tube).wall), earlier)
  tracing.trace(joint, parts.marks(tube, end), frame.tolerance)
}

pub fn Piece.miter(self, end: End) -> Miter? {
  match end {
    :start => @start
    :finish => @finish
  }
}

pub fn Piece.is_mitered(self) -> Bool { @start is not none or @finish is not none }

pub fn Piece.tip_to_tip(self) -> Mm {
  @between_base_lines + (@start?.depth else 0) + (@finish?.depth else 0)
}

// The distance from one cut to the other, along the line that joins their marks on this side.
pub fn Piece.between_cuts(self, side: Side) -> Mm {
  @between_base_lines + height_at(@start, side) + height_at(@finish, side)
}

fn height_at(end: Miter?, side: Side) -> Mm {
  some(cut) = end else return 0
  mark = cut.template.points.first_where(point => point.mark == side)
    else panic("a template has all four of its tube's marks")
  mark.height
}
