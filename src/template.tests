fn point(around: Coordinate, height: Coordinate) -> Point { Point { around, height } }

// A survey with a point at each millimeter.
fn heights(list: [Coordinate]) -> List<Point> {
  List.filled_by(list.size, at => point(Mm(at), list[at]))
}

test "a level cut needs only its two ends" {
  expect Template.through(heights([5, 5, 5, 5]), 4, 0).points == [point(0, 5), point(4, 5)]
}

test "a point is added only if the line would miss it by more than the slack" {
  survey = heights([5, 5.05, 5.1, 5.05])
  expect Template.through(survey, 4, 0.1).points == [point(0, 5), point(4, 5)]
  expect Template.through(survey, 4, 0.099).points == [point(0, 5), point(2, 5.1), point(4, 5)]
}

test "a mark is kept even where the line is straight" {
  var survey = heights([5, 5, 5, 5])
  survey[1].mark = :left
  expect Template.through(survey, 4, 1).points == [point(0, 5), survey[1], point(4, 5)]
}

test "a sheer step keeps its corners, even one that doubles back" {
  survey = [point(0, 0), point(2, 0), point(2, 9), point(2, 4)]
  expect Template.through(survey, 6, 0.1).points == survey[..] + [point(6, 0)]
}

test is_near {
  point(1, 7), point(0, 0), point(6, 8), 3.4    => true
  point(1, 7), point(0, 0), point(6, 8), 3.399  => false
  point(9, 12), point(0, 0), point(6, 8), 5     => true
  point(9, 12), point(0, 0), point(6, 8), 4.999 => false
  point(0, 0), point(3, 4), point(3, 4), 5      => true
  point(0, 0), point(3, 4), point(3, 4), 4.999  => false
}
