// Frames that were chosen to be hard to trace, compared with the model.
import ./frame { Oval, Tolerance, Tubing }
import ./mm { Mm }
import ./model
import ./paper { Paper }
import ./parts { Tube }
import ./plan { pieces }
import ./samples { rear_of }

test "the road frame fits the model, at a loose tolerance and a tight one" {
  var frame = samples.road()
  frame.tolerance = each(Tolerance(1), 0.02)
  frame.paper = each(Paper(0), 2)
  model.expect_frame_fits(frame, pieces(frame))
}

test "oval ends fit the model, whether they're tall, wide or nearly flat" {
  var frame = samples.road()
  frame.tolerance = each(Tolerance(1), 0.02)
  frame.paper = each(Paper(0), 2)
  (tall, wide, wall) = each((Mm(24), Mm(14), Mm(2)), (9, 16, 0.8), (30, 2, 0.06))
  tubing = Tubing { diameter: 12.5, wall, ovals: [Oval { at: :front, tall, wide }] }
  frame.top_tube.tubing = tubing
  edit rear = rear_of(edit frame)
  rear.chainstays.tubing = tubing
  rear.seatstays.tubing.ovals = [Oval { at: :top, tall: 24, wide: 12 }]
  rear.seatstays.offset = 8

  model.expect_frame_fits(frame, pieces(frame))
}

test "round and oval tubes fit the model where they're cut to fit earlier ovals" {
  var frame = samples.road_without_stock()
  frame.tolerance = 0.05
  frame.paper = each(Paper(0), 2)
  frame.seat_tube.tubing.ovals = [Oval { at: :bottom, tall: 24, wide: 33 }]
  frame.down_tube.tubing.ovals = [Oval { at: :front, tall: 40, wide: 27 }]
  frame.top_tube.below_head_tube_top = 90
  edit rear = rear_of(edit frame)
  rear.chainstays.tubing.ovals = [Oval { at: :front, tall: 30, wide: 17 }]
  rear.chainstays.offset = 7
  rear.seatstays.tubing.ovals = [Oval { at: :top, tall: 24, wide: 12 }]
  rear.seatstays.offset = 3

  // In the second order, the stays give way the other way round, and the down tube gives way to
  // all.
  if each(false, true) {
    frame.order[2..].reverse()
    frame.order.sort_by(tube => tube.ends_on(:seat_tube))
    frame.order.sort_by(tube => tube == :down_tube)
  }

  model.expect_frame_fits(frame, pieces(frame))
}

test "a tall oval doesn't come out through the far side of its host" {
  // The stays' flat ends would stand out in front of the seat tube, and notch the top tube.
  var frame = samples.road_without_stock()
  frame.top_tube.below_seat_tube_top = 75
  frame.order = frame.order.sorted_by(tube => tube == :top_tube)
  edit rear = rear_of(edit frame)
  rear.seatstays.tubing.ovals = [Oval { at: :top, tall: 60, wide: 12 }]
  rear.seatstays.below_seat_tube_top = 55

  made = pieces(frame)
  expect made[8].miter.start?.touches == [Tube.seat_tube]
  model.expect_frame_fits(frame, made)
}

test "crowded joints have the model's lengths, however loose or tight the tolerance is" {
  set_time_limit(300s)
  var frame = samples.road()
  frame.tolerance = each(Tolerance(10_000), 5, 0.005)
  frame.top_tube.below_head_tube_top = 100
  frame.top_tube.tubing = Tubing { diameter: 12, wall: 2 }
  edit rear = rear_of(edit frame)
  rear.chainstays.offset = 7
  rear.seatstays.offset = 3

  // The down tube goes last, so that it has to pass the sides of four narrower tubes.
  frame.order = frame.order.sorted_by(tube => tube == :down_tube)
  frame.down_tube.tubing.stock = none
  model.expect_frame_fits(frame, pieces(frame))
}

test "the marks are named for the way they face, however far a tube leans" {
  var frame = samples.square()
  frame.tolerance = 0.4
  frame.stack = 1000
  frame.reach = 200
  frame.head_tube.angle = 170.0
  frame.head_tube.length = 200

  // The seat tube lies flat, or else leans so far forward that the top tube runs backward.
  frame.seat_tube.angle = each(0.18, 135.0)
  frame.seat_tube.length = 600
  frame.top_tube.below_head_tube_top = 50
  model.expect_frame_fits(frame, pieces(frame))
}
