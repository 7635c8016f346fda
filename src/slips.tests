// The road frame with dimensions mistyped at random, compared with the model.
import ./faults
import ./frame { Frame, Tubing }
import ./mm { Mm }
import ./model
import ./parts { Tube }
import ./plan { pieces }
import ./samples { rear_of, tubing_of }
import ./squeezes { Squeeze, squeeze_ends }

// One dimension that's been mistyped, by up to a factor of ten or down to nothing. Generated
// numbers are often near 0, so that stands for a frame that can still be made.
type Percent = Int where -100 <= it <= 900

type Slip =
  | stack(Percent)
  | reach(Percent)
  | head_angle(Percent)
  | seat_angle(Percent)
  | head_length(Percent)
  | seat_length(Percent)
  | top_tube_rear(Percent)
  | drop(Percent)
  | spacing(Percent)
  | seatstay_height(Percent)
  | shell_width(Percent)
  | down_tube_front(Percent)
  | top_tube_front(Percent)
  | axle_distance(Percent)
  | chainstay_offset(Percent)
  | seatstay_offset(Percent)
  | chainstay_dropout(Percent)
  | seatstay_dropout(Percent)
  | diameter(Tube, Percent)
  | wall(Tube, Percent)

fn scaled(length: Mm, percent: Percent) -> Mm {
  max((length * (100 + percent)).div(100, :down), 0.001)
}

fn thickest_wall(diameter: Mm) -> Mm { (diameter - 0.001).div(2, :down) }

// There are as many angles as there are Percents. They're evenly spaced between 0 and 180 degrees,
// and leave out those two, which a frame can't have.
const angle_count = 1001

fn nth_angle(n: Int) -> F64 { F64(n + 1) * 180.0 / F64(angle_count + 1) }

// This one is 72.9 degrees, which is about what the road frame has.
const usual_angle = 405

// An angle can't be scaled tenfold, so a slip counts from the usual one, and wraps round.
fn slipped_angle(percent: Percent) -> F64 {
  nth_angle((usual_angle + percent).floor_mod(angle_count))
}

const usual_drop = 70     // This is the road frame's.
const largest_drop = 400  // Its chainstays are nearly upright by then, as its axle is 415 away.

// A drop can be negative, so a slip adds millimeters to the usual one, and wraps round from the
// largest drop to its negative.
fn slipped_drop(percent: Percent) -> Mm {
  Mm((usual_drop + percent + largest_drop).floor_mod(2 * largest_drop + 1) - largest_drop)
}

// A slip scales the road frame's own dimension, except that these two stand in for smaller ones,
// which wouldn't go far enough even at ten times their size.
const below_seat_tube_top: Mm = 60  // Ten times this is past the bottom of the seat tube.
const dropout: Mm = 50              // Ten times this leaves a stay no length.

fn Slip.apply(self, edit frame: Frame) {
  road = samples.road()
  road_rear = road.rear else panic("the road frame has stays")
  edit rear = rear_of(edit frame)
  match self {
    :stack(percent) => frame.stack = scaled(road.stack, percent)
    :reach(percent) => frame.reach = scaled(road.reach, percent)
    :head_angle(percent) => frame.head_tube.angle = slipped_angle(percent)
    :seat_angle(percent) => frame.seat_tube.angle = slipped_angle(percent)
    :head_length(percent) => frame.head_tube.length = scaled(road.head_tube.length, percent)
    :seat_length(percent) => frame.seat_tube.length = scaled(road.seat_tube.length, percent)
    :top_tube_rear(percent) =>
      frame.top_tube.below_seat_tube_top = scaled(below_seat_tube_top, percent)
    :drop(percent) => {
      steepest = rear.axle_distance - 0.001
      rear.drop = slipped_drop(percent).clamp(-steepest, steepest)
    }
    :spacing(percent) => rear.spacing = scaled(road_rear.spacing, percent)
    :seatstay_height(percent) =>
      rear.seatstays.below_seat_tube_top = scaled(below_seat_tube_top, percent)
    :shell_width(percent) => frame.shell.width = scaled(road.shell.width, percent)
    :down_tube_front(percent) => frame.down_tube.above_head_tube_bottom =
      scaled(road.down_tube.above_head_tube_bottom, percent)
    :top_tube_front(percent) =>
      frame.top_tube.below_head_tube_top = scaled(road.top_tube.below_head_tube_top, percent)
    :axle_distance(percent) =>
      rear.axle_distance = max(scaled(road_rear.axle_distance, percent), rear.drop.abs() + 0.001)
    :chainstay_offset(percent) =>
      rear.chainstays.offset = scaled(road_rear.chainstays.offset, percent)
    :seatstay_offset(percent) => rear.seatstays.offset = scaled(road_rear.seatstays.offset, percent)
    :chainstay_dropout(percent) => rear.chainstays.dropout = scaled(dropout, percent)
    :seatstay_dropout(percent) => rear.seatstays.dropout = scaled(dropout, percent)
    :diameter(tube, percent) => {
      edit tubing = tubing_of(edit frame, tube)
      diameter = scaled(tubing.diameter, percent).clamp(1, 500)
      tubing = Tubing { diameter, wall: min(tubing.wall, thickest_wall(diameter)) }
    }
    :wall(tube, percent) => {
      edit tubing = tubing_of(edit frame, tube)
      tubing.wall = min(scaled(tubing.wall, percent), thickest_wall(tubing.diameter))
    }
  }
}

test "a frame with mistyped dimensions is refused for a real fault, or else still fits the model" (
  slips: [Slip; 2],
) {
  set_time_limit(300s)
  var frame = samples.road_without_stock()
  for slip in slips { slip.apply(edit frame) }

  _ = faults.expect_right_verdict(frame)
}

test "a mistyped frame with ovals is refused for a real fault, or else still fits the model" (
  slips: [Slip; 2],
  squeezes: [Squeeze?; 7],
) {
  set_time_limit(300s)
  var frame = samples.road_without_stock()
  for slip in slips { slip.apply(edit frame) }

  squeeze_ends(edit frame, squeezes)
  _ = faults.expect_right_verdict(frame)
}

// Two generated slips found this frame, whose seat tube is only 1.6 degrees from level.
test "the base line is at the very bottom of a narrow notch" {
  var frame = samples.road_without_stock()
  frame.seat_tube.length = 1512
  frame.seat_tube.angle = nth_angle(8)
  model.expect_frame_fits(frame, pieces(frame))
}
