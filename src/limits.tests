// Frames on both sides of each limit, where one that can be made turns into one that's refused.
import ./faults
import ./frame { Frame, Oval }
import ./mm { Mm }
import ./parts { Side, Tube }
import ./plan { pieces }
import ./printouts { cut_list_or_refusal }
import ./samples { rear_of }

// A dimension of the road frame, a value that can be made, and one that has the fault.
table Limit             | good: Mm | bad: Mm | fault: Str {
  dropped_top_tube      | 400      | 530     | "collision"
  short_dropouts        | 30       | 0       | "collision"
  raised_top_tube       | 25       | 0       | "overhang"
  lowered_down_tube     | 40       | 0       | "overhang"
  spread_chainstays     | 20       | 40      | "overhang"
  spread_seatstays      | 6        | 10      | "too wide"
  lowered_top_tube      | 100      | 120     | "tubes cross"
  greater_min_butt      | 40       | 200     | "stock"
  top_tube_near_oval    | 200      | 300     | "oval host"
  seatstays_near_oval   | 150      | 260     | "oval host"
  taller_oval_host      | 28.6     | 40      | "oval host"
  wider_oval            | 20       | 40      | "too wide"
  taller_oval_seatstays | 16       | 60      | "too wide"
  taller_oval           | 30       | 60      | "overhang"
  wider_oval_chainstays | 17       | 40      | "overhang"
  dropped_oval_top_tube | 400      | 530     | "collision"
  oval_butt             | 40       | 200     | "stock"
}

fn Limit.frame(self, value: Mm) -> Frame {
  var frame = samples.road_without_stock()
  edit rear = rear_of(edit frame)
  match self {
    :dropped_top_tube => frame.top_tube.below_seat_tube_top = value
    :short_dropouts => {
      rear.chainstays.dropout = value
      rear.seatstays.dropout = value
    }
    :raised_top_tube | :lowered_top_tube => frame.top_tube.below_head_tube_top = value
    :lowered_down_tube => frame.down_tube.above_head_tube_bottom = value
    :spread_chainstays => rear.chainstays.offset = value
    :spread_seatstays => rear.seatstays.offset = value
    :greater_min_butt => {
      frame.down_tube.tubing = samples.road().down_tube.tubing
      frame.min_butt = value
    }
    :top_tube_near_oval => {
      frame.seat_tube.tubing.ovals = one_oval(:bottom, 24, 33)
      frame.top_tube.below_seat_tube_top = value
    }
    :seatstays_near_oval => {
      frame.seat_tube.tubing.ovals = one_oval(:bottom, 24, 33)
      rear.seatstays.below_seat_tube_top = value
    }
    :taller_oval_host => {
      frame.seat_tube.tubing.ovals = one_oval(:bottom, value, 33)
      rear.seatstays.below_seat_tube_top = 258  // They land just above the oval.
    }
    :wider_oval => frame.down_tube.tubing.ovals = one_oval(:front, 30, value)
    :taller_oval_seatstays => rear.seatstays.tubing.ovals = one_oval(:top, value, 16)
    :taller_oval => frame.top_tube.tubing.ovals = one_oval(:front, value, 20)
    :wider_oval_chainstays => rear.chainstays.tubing.ovals = one_oval(:front, 30, value)
    :dropped_oval_top_tube => {
      frame.top_tube.tubing.ovals = one_oval(:rear, 40, 20)
      frame.down_tube.tubing.ovals = one_oval(:rear, 24, 38)
      frame.top_tube.below_seat_tube_top = value
    }
    :oval_butt => {
      frame.down_tube.tubing = samples.road().down_tube.tubing
      frame.down_tube.tubing.ovals = one_oval(:front, 40, 24)
      frame.min_butt = value
    }
  }

  frame
}

fn one_oval(at: Side, tall: Mm, wide: Mm) -> List<Oval> { [Oval { at, tall, wide }] }

fn can_be_made(frame: Frame) -> Bool {
  _ = pieces(frame) catch _ { return false }
  true
}

test "each kind of refusal begins where the model says that it should" {
  set_time_limit(300s)
  limit = each(Limit.all)
  var good = limit.good, bad = limit.bad
  while (bad - good).abs() > 0.001 {
    middle = (good + bad).div(2, :down)
    if can_be_made(limit.frame(middle)) { good = middle } else { bad = middle }
  }

  expect faults.expect_right_verdict(limit.frame(good)) is none
  expect faults.expect_right_verdict(limit.frame(bad)) == limit.fault

  // The thickest paper doesn't move the limit.
  for bare in [limit.frame(good), limit.frame(bad)] {
    expect cut_list_or_refusal(Frame { ..bare, paper: 2 }) == cut_list_or_refusal(bare)
  }
}

test "a rim that's flush with the end of its host is accepted, and one that's past it isn't" {
  var frame = samples.square()
  frame.tolerance = 0.4
  diameter = each(Mm(21.8), 28.6)
  frame.top_tube.tubing.diameter = diameter
  past = each(Mm(0), 0.01)
  below_top = diameter.div(2, :down) - past
  if each(Tube.head_tube, :seat_tube) == :head_tube {
    frame.top_tube.below_head_tube_top = below_top
    frame.top_tube.below_seat_tube_top = below_top + 10
  } else {
    frame.top_tube.below_seat_tube_top = below_top
    frame.seat_tube.length = 385 + below_top
  }

  expect faults.expect_right_verdict(frame) == if past == 0 { none } else { "overhang" }
}

test "a shell that's narrower than the seat tube is refused, even if it covers the bore" {
  var frame = samples.road_without_stock()
  frame.shell.width = 28.56
  expect faults.expect_right_verdict(frame) == "overhang"
}
