import ./frame { Frame, Oval }
import ./layout { Layout }
import ./parts { End }
import ./samples

fn miter(frame: Frame, tube: Tube, end: End, earlier: [Tube]) -> Miter {
  joint = Joint.new(Layout.of(frame), tube, end, F64(frame.tubing(tube).wall), earlier)
  trace(joint, frame.tolerance, frame.paper)
}

test "a square joint has its marks at the quarters, and its base line where the cut is deepest" {
  cut = miter(samples.square(), :top_tube, :finish, [:head_tube])
  expect cut.setback == 18.0 and cut.depth == 6.443 and cut.template.width == 89.85
  expect cut.template.points.filter(point => point.mark is not none) == [
    Point { around: 0, height: 0, mark: :top },
    Point { around: 22.462, height: 6.443, mark: :right },
    Point { around: 44.925, height: 0, mark: :bottom },
    Point { around: 67.387, height: 6.443, mark: :left },
    Point { around: 89.85, height: 0, mark: :top },
  ]
}

test "a tighter tolerance adds points, and leaves the depth as it was" {
  var frame = samples.square(), points = 0
  for tolerance in [Tolerance(10_000), 0.5, 0.05, 0.005] {
    frame.tolerance = tolerance
    cut = miter(frame, :top_tube, :finish, [:head_tube])
    expect cut.template.points.size > points
    expect cut.depth == 6.443
    points = cut.template.points.size
  }
}

test "only the tubes that a cut really touches are named" {
  var frame = samples.square()
  expect miter(frame, :top_tube, :finish, [:head_tube, :down_tube]).touches == [:head_tube]

  frame.top_tube.below_head_tube_top = 100
  expect miter(frame, :top_tube, :finish, [:head_tube, :down_tube]).touches
    == [:head_tube, :down_tube]
}

test "a wide tube gets a sheer step where it passes the side of a narrow one" {
  var frame = samples.square()
  frame.shell.tubing.diameter = 32
  frame.seat_tube.tubing.diameter = 10
  frame.top_tube.tubing.diameter = 10
  points = miter(frame, :down_tube, :start, [:shell, :seat_tube]).template.points

  // The inside of the wall clears the seat tube 15.9 * asin(5 / 15.4) from the seam. The setback
  // then drops by 4.3, from 14.566 * 0.75 to sqrt(16² - 14.566²).
  at_step = points.filter(point => (point.around - 5.257).abs() <= 0.01).map(point => point.height)
  expect at_step.size == 2 and at_step[1] - at_step[0] >= 4.3
}

test "an oval's paper is as wide as its perimeter, with the marks on its axes" {
  // The perimeter is 3 * 25.527, and the depth is 18 - sqrt(18² - 8.5²).
  var frame = samples.square()
  frame.top_tube.tubing.ovals = [Oval { at: :front, tall: 30, wide: 18 }]
  cut = miter(frame, :top_tube, :finish, [:head_tube])
  expect cut.setback == 18.0 and cut.depth == 2.133 and cut.template.width == 76.581
  expect cut.template.points.filter(point => point.mark is not none) == [
    Point { around: 0, height: 0, mark: :top },
    Point { around: 19.145, height: 2.133, mark: :right },
    Point { around: 38.29, height: 0, mark: :bottom },
    Point { around: 57.436, height: 2.133, mark: :left },
    Point { around: 76.581, height: 0, mark: :top },
  ]
}

test "an oval's template is wider by pi times the paper, with the marks still at its quarters" {
  var frame = samples.square()
  frame.top_tube.tubing.ovals = [Oval { at: :front, tall: 30, wide: 18 }]
  frame.paper = 1
  cut = miter(frame, :top_tube, :finish, [:head_tube])
  expect cut.setback == 18.0 and cut.depth == 2.133 and cut.template.width == 79.723
  expect cut.template.points.filter(point => point.mark is not none) == [
    Point { around: 0, height: 0, mark: :top },
    Point { around: 19.931, height: 2.133, mark: :right },
    Point { around: 39.861, height: 0, mark: :bottom },
    Point { around: 59.792, height: 2.133, mark: :left },
    Point { around: 79.723, height: 0, mark: :top },
  ]
}
