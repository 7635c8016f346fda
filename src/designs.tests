// Generated frames that a builder might really make, with any stock, ovals and paper, compared with
// the model.
import ./faults
import ./frame { Butt, Frame, Stock, Tubing }
import ./mm { Mm }
import ./model
import ./paper { Paper }
import ./parts { Tube }
import ./plan { pieces }
import ./printouts { cut_list_or_refusal }
import ./samples { rear_of, tubing_of }
import ./squeezes { Squeeze, squeeze_ends }

// A setting from 0 to 10. It picks a dimension from its range, or one of eleven choices.
type Dial = Int where 0 <= it <= 10

// Each dimension's range is in Design.frame. The ranges make the joints crowded as often as not.
data Design {
  stack: Dial,
  head_angle: Dial,
  seat_angle: Dial,
  top_tube_front: Dial,
  top_tube_rear: Dial,
  diameters: [Dial; 5],
  walls: Dial,
  chainstay_offset: Dial,
  seatstay_offset: Dial,
  seatstay_height: Dial,
  ranks: [Dial; 7],
  is_rough: Bool,
}

fn dialed(low: Mm, high: Mm, dial: Dial) -> Mm { low + (high - low).div(10, :down) * dial }

fn Design.tubing(self, low: Mm, high: Mm, which: Size) -> Tubing {
  Tubing { diameter: dialed(low, high, @diameters[which]), wall: dialed(0.4, 3, @walls) }
}

fn Design.frame(self) -> Frame {
  var frame = samples.road()
  frame.tolerance = if @is_rough { 5 } else { 0.2 }

  // The hosts are long enough that no design overhangs them, so that every one gets compared.
  frame.shell.width = 73
  frame.head_tube.length = 200
  frame.down_tube.above_head_tube_bottom = 90

  frame.stack = dialed(480, 680, @stack)
  frame.head_tube.angle = F64(dialed(62, 80, @head_angle))
  frame.head_tube.tubing.diameter = 40
  frame.seat_tube.angle = F64(dialed(66, 80, @seat_angle))
  frame.top_tube.below_head_tube_top = dialed(110, 40, @top_tube_front)
  frame.top_tube.below_seat_tube_top = dialed(40, 200, @top_tube_rear)
  frame.seat_tube.tubing = @tubing(20, 40, 0)
  frame.down_tube.tubing = @tubing(40, 20, 1)
  frame.top_tube.tubing = @tubing(12, frame.seat_tube.tubing.diameter, 2)
  edit rear = rear_of(edit frame)
  rear.chainstays.tubing = @tubing(14, 26, 3)
  rear.chainstays.offset = dialed(0, 19, @chainstay_offset)
  rear.seatstays.tubing = @tubing(10, 19, 4)
  room = (frame.seat_tube.tubing.diameter - rear.seatstays.tubing.diameter).div(2, :down)
  rear.seatstays.offset = dialed(0, room, @seatstay_offset)
  rear.seatstays.below_seat_tube_top = dialed(30, 130, @seatstay_height)

  // Any order will do, if the tubes that end on the seat tube come after it.
  frame.order[2..].sort_by(tube => {
    rank = @ranks[Int(tube) - 2]
    if tube.ends_on(:seat_tube) { @ranks[0] + rank } else { rank }
  })

  frame
}

test "frames of many shapes, put together in any order, fit the model" (design: Design) {
  set_time_limit(300s)
  frame = design.frame()
  model.expect_frame_fits(frame, pieces(frame))
}

// Stock for one tube. Its length and its butts are near what the tube needs, so that it's sometimes
// only just enough, and sometimes not.
data Purchase { tube: Tube, extra: Dial, start_butt: Dial?, finish_butt: Dial?, min_butt: Dial }

fn Purchase.stock(self, needed: Mm, wall: Mm) -> Stock {
  length = needed + [Mm(60), 40, 20, 10, 5, 100, 200, 1, 0.001, 0, -0.001][@extra]
  var butts = List<Butt>(), unbutted = length
  for (at, size, thicker) in [
    (@tube.start, @start_butt, Mm(0.3)),
    (@tube.finish, @finish_butt, Mm(0.7)),
  ] {
    some(dial) = size else continue
    thick = min([Mm(120), 150, 100, 80, 70, 60, 50, 30, 250, needed, length][dial], unbutted)
    if thick > 0 { butts.push(Butt { at, length: thick, wall: wall + thicker }) }
    unbutted -= thick
  }

  Stock { length, butts: if @extra % 2 == 0 { butts } else { butts.reversed() } }
}

fn Purchase.apply(self, edit frame: Frame) {
  needed = pieces(frame).first_where(piece => piece.tube == @tube)?.tip_to_tip()
    else panic("the frame has stays")
  stock = @stock(needed, frame.tubing(@tube).wall)
  frame.min_butt = dialed(0, 80, @min_butt)
  tubing_of(edit frame, @tube).stock = stock
}

test "any tube is cut safely from any stock, unless the model can't do that either" (
  design: Design,
  purchase: Purchase,
) {
  set_time_limit(300s)
  var frame = design.frame()
  purchase.apply(edit frame)
  expect faults.expect_right_verdict(frame) is none | some("stock")
}

test "frames with any ovals and stock, in any order, fit the model or have the fault that's named" (
  design: Design,
  squeezes: [Squeeze?; 7],
  purchase: Purchase?,
) {
  set_time_limit(300s)
  var frame = design.frame()
  if purchase is some(bought) { bought.apply(edit frame) }
  squeeze_ends(edit frame, squeezes)
  _ = faults.expect_right_verdict(frame)
}

test "on any paper, the templates fit the model, and the cut list or the refusal is the same" (
  design: Design,
  squeezes: [Squeeze?; 7],
  purchase: Purchase?,
  paper: Paper,
) {
  set_time_limit(300s)
  var bare = design.frame()
  if purchase is some(bought) { bought.apply(edit bare) }
  squeeze_ends(edit bare, squeezes)

  wrapped = Frame { ..bare, paper: 2 - paper }  // Generated numbers are often near 0.
  expect cut_list_or_refusal(wrapped) == cut_list_or_refusal(bare)
  _ = faults.expect_right_verdict(wrapped)
}
