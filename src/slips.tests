// The road frame with dimensions mistyped at random, compared with the model.
import ./faults
import ./frame { Frame, Tubing }
import ./mm { Mm }
import ./model
import ./parts { Tube }
import ./plan { pieces }
import ./samples { rear_of, tubing_of }
import ./squeezes { Squeeze, squeeze_ends }

// One dimension that's been mistyped, by up to a factor of ten or down to nothing. Generated
// numbers are often near 0, so that stands for a frame that can still be made.
type Percent = Int where -100 <= it <= 900

type Slip =
  | stack(Percent)
  | reach(Percent)
  | head_angle(Percent)
  | seat_angle(Percent)
  | head_length(Percent)
  | seat_length(Percent)
  | top_tube_rear(Percent)
  | drop(Percent)
  | spacing(Percent)
  | seatstay_height(Percent)
  | shell_width(Percent)
  | down_tube_front(Percent)
  | top_tube_front(Percent)
  | axle_distance(Percent)
  | chainstay_offset(Percent)
  | seatstay_offset(Percent)
  | chainstay_dropout(Percent)
  | seatstay_dropout(Percent)
  | diameter(Tube, Percent)
  | wall(Tube, Percent)

fn scaled(length: Mm, percent: Percent) -> Mm {
  max((length * (100 + percent)).div(100, :down), 0.001)
}

fn thickest_wall(diameter: Mm) -> Mm { (diameter - 0.001).div(2, :down) }

fn any_angle(percent: Percent) -> F64 { F64((percent + 405).floor_mod(1001) + 1) * 180.0 / 1002.0 }

fn Slip.apply(self, edit frame: Frame) {
  edit rear = rear_of(edit frame)
  match self {
    :stack(percent) => frame.stack = scaled(560, percent)
    :reach(percent) => frame.reach = scaled(385, percent)
    :head_angle(percent) => frame.head_tube.angle = any_angle(percent)
    :seat_angle(percent) => frame.seat_tube.angle = any_angle(percent)
    :head_length(percent) => frame.head_tube.length = scaled(150, percent)
    :seat_length(percent) => frame.seat_tube.length = scaled(540, percent)
    :top_tube_rear(percent) => frame.top_tube.below_seat_tube_top = scaled(60, percent)
    :drop(percent) => {
      steepest = rear.axle_distance - 0.001
      rear.drop = Mm((percent + 470).floor_mod(801) - 400).clamp(-steepest, steepest)
    }
    :spacing(percent) => rear.spacing = scaled(136, percent)
    :seatstay_height(percent) => rear.seatstays.below_seat_tube_top = scaled(60, percent)
    :shell_width(percent) => frame.shell.width = scaled(68, percent)
    :down_tube_front(percent) => frame.down_tube.above_head_tube_bottom = scaled(40, percent)
    :top_tube_front(percent) => frame.top_tube.below_head_tube_top = scaled(25, percent)
    :axle_distance(percent) =>
      rear.axle_distance = max(scaled(415, percent), rear.drop.abs() + 0.001)
    :chainstay_offset(percent) => rear.chainstays.offset = scaled(20, percent)
    :seatstay_offset(percent) => rear.seatstays.offset = scaled(6, percent)
    :chainstay_dropout(percent) => rear.chainstays.dropout = scaled(50, percent)
    :seatstay_dropout(percent) => rear.seatstays.dropout = scaled(50, percent)
    :diameter(tube, percent) => {
      edit tubing = tubing_of(edit frame, tube)
      diameter = scaled(tubing.diameter, percent).clamp(1, 500)
      tubing = Tubing { diameter, wall: min(tubing.wall, thickest_wall(diameter)) }
    }
    :wall(tube, percent) => {
      edit tubing = tubing_of(edit frame, tube)
      tubing.wall = min(scaled(tubing.wall, percent), thickest_wall(tubing.diameter))
    }
  }
}

test "a frame with mistyped dimensions is refused for a real fault, or else still fits the model" (
  slips: [Slip; 2],
) {
  set_time_limit(300s)
  var frame = samples.road_without_stock()
  for slip in slips { slip.apply(edit frame) }

  _ = faults.expect_right_verdict(frame)
}

test "a mistyped frame with ovals is refused for a real fault, or else still fits the model" (
  slips: [Slip; 2],
  squeezes: [Squeeze?; 7],
) {
  set_time_limit(300s)
  var frame = samples.road_without_stock()
  for slip in slips { slip.apply(edit frame) }

  squeeze_ends(edit frame, squeezes)
  _ = faults.expect_right_verdict(frame)
}

test "the base line is at the very bottom of a narrow notch" {
  var frame = samples.road_without_stock()
  frame.seat_tube.length = 1512
  frame.seat_tube.angle = 9.0 * 180.0 / 1002.0
  model.expect_frame_fits(frame, pieces(frame))
}
