import ./faults
import ./frame { Butt, Oval, Paper, Stock, Tolerance }
import ./model
import ./printouts { cut_list_or_refusal }
import ./samples { rear_of, tubing_of }
import ./squeezes { Squeeze, squeeze_ends }

test "the square frame's lengths are the ones worked out by hand" {
  [shell, head, seat, down, top] = pieces(samples.square()) else panic("it has five tubes")
  expect shell.tip_to_tip() == 68 and head.tip_to_tip() == 150

  // 420 - 20, and 420 - sqrt(20² - 13.7²).
  expect seat.between_base_lines == 400 and seat.tip_to_tip() == 405.429
  expect seat.between_cuts(:left) == 400 and seat.between_cuts(:front) == 405.429

  // 500 - 29.8 - 10.95, and 500 - 12.761 - 34.425.
  expect down.between_cuts(:top) == 459.25 and down.between_cuts(:bottom) == 452.814

  // 400 - 14.3 - 18, and 400 - sqrt(14.3² - 13.8²) - sqrt(18² - 13.8²).
  expect top.between_cuts(:top) == 367.7 and top.between_cuts(:right) == 384.695
}

test "swapping two tubes in the order moves the notch from one to the other" {
  var frame = samples.square()
  usual = pieces(frame)
  expect usual[2].tube == :seat_tube and usual[2].start?.touches == [Tube.shell]
  expect usual[3].tube == :down_tube and usual[3].start?.touches == [Tube.shell, :seat_tube]

  frame.order.swap(2, 3)
  swapped = pieces(frame)
  expect swapped[2].tube == :down_tube and swapped[2].start?.touches == [Tube.shell]
  expect swapped[3].tube == :seat_tube and swapped[3].start?.touches == [Tube.shell, :down_tube]
}

fn square_with_butted_top_tube() -> Frame {
  var frame = samples.square()
  butts: List<Butt> = [Butt { at: :front, length: 50, wall: 1.3 }]
  frame.top_tube.tubing.stock = Stock { length: 400, butts }
  frame
}

test "a butted end is traced for its thicker wall, and its butt is measured from the deepest point" {
  top = pieces(square_with_butted_top_tube())[4]

  // 14.3 - sqrt(14.3² - 13.8²) as before, but 18 - sqrt(18² - 13²).
  expect top.depth(:start) == 10.552 and top.depth(:finish) == 5.55
  expect top.trim
    == Trim { off_start: 16.198, off_finish: 0, start_butt_left: none, finish_butt_left: 44.45 }
}

test "a deeper cut at a crowded joint can leave too little of a butt" {
  var frame = square_with_butted_top_tube()
  frame.top_tube.below_head_tube_top = 100
  expect pieces(frame) fails UnfitStock {
    tube: :top_tube,
    reason: :too_little_butt(:finish, _),
    ..,
  }
}

test "the two chainstays are mirror images" {
  road = pieces(samples.road())
  (left, right) = (road[5], road[6])
  expect left.between_cuts(:top) == right.between_cuts(:top)
  expect left.between_cuts(:left) == right.between_cuts(:right)
  expect left.between_cuts(:left) != left.between_cuts(:right)
}

test "where the seatstays overlap, the second is cut to fit the first" {
  var frame = samples.road()
  rear_of(edit frame).seatstays.offset = 3
  road = pieces(frame)
  expect road[7].finish?.touches == [Tube.seat_tube]
  expect road[8].finish?.touches == [Tube.seat_tube, :left_seatstay]
}

// Steps up from the smallest frame. The ranges make the joints crowded as often as not.
type Notch = Int where 0 <= it <= 10

data Design {
  stack: Notch,
  head_angle: Notch,
  seat_angle: Notch,
  top_tube_front: Notch,
  top_tube_rear: Notch,
  diameters: [Notch; 5],
  walls: Notch,
  chainstay_offset: Notch,
  seatstay_offset: Notch,
  seatstay_height: Notch,
  ranks: [Notch; 7],
  is_rough: Bool,
}

fn notch(low: Mm, high: Mm, at: Notch) -> Mm { low + (high - low).div(10, :down) * at }

fn Design.tubing(self, low: Mm, high: Mm, which: Size) -> Tubing {
  Tubing { diameter: notch(low, high, @diameters[which]), wall: notch(0.4, 3, @walls) }
}

fn Design.frame(self) -> Frame {
  var frame = samples.road()
  frame.tolerance = if @is_rough { 5 } else { 0.2 }

  // The hosts are long enough that no design overhangs them, so that every one gets compared.
  frame.shell.width = 73
  frame.head_tube.length = 200
  frame.down_tube.above_head_tube_bottom = 90

  frame.stack = notch(480, 680, @stack)
  frame.head_tube.angle = F64(notch(62, 80, @head_angle))
  frame.head_tube.tubing.diameter = 40
  frame.seat_tube.angle = F64(notch(66, 80, @seat_angle))
  frame.top_tube.below_head_tube_top = notch(110, 40, @top_tube_front)
  frame.top_tube.below_seat_tube_top = notch(40, 200, @top_tube_rear)
  frame.seat_tube.tubing = @tubing(20, 40, 0)
  frame.down_tube.tubing = @tubing(40, 20, 1)
  frame.top_tube.tubing = @tubing(12, frame.seat_tube.tubing.diameter, 2)
  edit rear = rear_of(edit frame)
  rear.chainstays.tubing = @tubing(14, 26, 3)
  rear.chainstays.offset = notch(0, 19, @chainstay_offset)
  rear.seatstays.tubing = @tubing(10, 19, 4)
  room = (frame.seat_tube.tubing.diameter - rear.seatstays.tubing.diameter).div(2, :down)
  rear.seatstays.offset = notch(0, room, @seatstay_offset)
  rear.seatstays.below_seat_tube_top = notch(30, 130, @seatstay_height)

  // Any order will do, if the tubes that end on the seat tube come after it.
  frame.order[2..].sort_by(tube => {
    rank = @ranks[Int(tube) - 2]
    if tube.ends_on(:seat_tube) { @ranks[0] + rank } else { rank }
  })

  frame
}

test "frames of many shapes, put together in any order, fit the model" (design: Design) {
  set_time_limit(300s)
  frame = design.frame()
  model.expect_frame_fits(frame, pieces(frame))
}

// Stock for one tube. Its length and its butts are near what the tube needs, so that it's sometimes
// only just enough, and sometimes not.
data Purchase { tube: Tube, extra: Notch, start_butt: Notch?, finish_butt: Notch?, min_butt: Notch }

fn Purchase.stock(self, needed: Mm, wall: Mm) -> Stock {
  length = needed + [Mm(60), 40, 20, 10, 5, 100, 200, 1, 0.001, 0, -0.001][@extra]
  var butts = List<Butt>(), unbutted = length
  for (at, size, thicker) in [
    (@tube.start, @start_butt, Mm(0.3)),
    (@tube.finish, @finish_butt, Mm(0.7)),
  ] {
    some(step) = size else continue
    thick = min([Mm(120), 150, 100, 80, 70, 60, 50, 30, 250, needed, length][step], unbutted)
    if thick > 0 { butts.push(Butt { at, length: thick, wall: wall + thicker }) }
    unbutted -= thick
  }

  Stock { length, butts: if @extra % 2 == 0 { butts } else { butts.reversed() } }
}

fn Purchase.apply(self, edit frame: Frame) {
  needed = pieces(frame).first_where(piece => piece.tube == @tube)?.tip_to_tip()
    else panic("the frame has stays")
  stock = @stock(needed, frame.tubing(@tube).wall)
  frame.min_butt = notch(0, 80, @min_butt)
  tubing_of(edit frame, @tube).stock = stock
}

test "any tube is cut safely from any stock, unless the model can't do that either" (
  design: Design,
  purchase: Purchase,
) {
  set_time_limit(300s)
  var frame = design.frame()
  purchase.apply(edit frame)
  expect faults.expect_right_verdict(frame) is none | some("stock")
}

test "frames with any ovals and stock, in any order, fit the model or have the fault that's named" (
  design: Design,
  squeezes: [Squeeze?; 7],
  purchase: Purchase?,
) {
  set_time_limit(300s)
  var frame = design.frame()
  if purchase is some(bought) { bought.apply(edit frame) }
  squeeze_ends(edit frame, squeezes)
  _ = faults.expect_right_verdict(frame)
}

test "on any paper, the templates fit the model, and the cut list or the refusal is the same" (
  design: Design,
  squeezes: [Squeeze?; 7],
  purchase: Purchase?,
  paper: Paper,
) {
  set_time_limit(300s)
  var bare = design.frame()
  if purchase is some(bought) { bought.apply(edit bare) }
  squeeze_ends(edit bare, squeezes)

  wrapped = Frame { ..bare, paper: 2 - paper }  // Generated numbers are often near 0.
  expect cut_list_or_refusal(wrapped) == cut_list_or_refusal(bare)
  _ = faults.expect_right_verdict(wrapped)
}
