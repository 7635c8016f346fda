// It's 530 from tip to tip.
const shape = Shape { start_depth: 10, whole_middle: 500, finish_depth: 20 }

fn blank(length: Span, start_butt: Span?, finish_butt: Span?) -> Blank {
  Blank { length, start_butt, finish_butt }
}

test "the spare length is shared so that both butts come out alike" {
  expect trim(blank(600, 140, 100), shape, 40)
    == Trim { off_start: 60, off_finish: 10, start_butt_left: 70, finish_butt_left: 70 }
}

test "a short butt isn't trimmed at all" {
  expect trim(blank(600, 200, 65), shape, 40)
    == Trim { off_start: 70, off_finish: 0, start_butt_left: 120, finish_butt_left: 45 }
}

test "a single-butted tube is trimmed at its thin end" {
  expect trim(blank(650, 120, none), shape, 40)
    == Trim { off_start: 0, off_finish: 120, start_butt_left: 110, finish_butt_left: none }
  expect trim(blank(650, none, 120), shape, 40)
    == Trim { off_start: 120, off_finish: 0, start_butt_left: none, finish_butt_left: 100 }
}

test "exactly the least butt is enough" {
  expect trim(blank(600, 140, 100), shape, 70) succeeds
  expect trim(blank(600, 140, 100), shape, 70.001) fails :too_little_butt(:start, 70)
  expect trim(blank(600, 200, 65), shape, 45.001) fails :too_little_butt(:finish, 45)
}

test "the stock has to reach from tip to tip" {
  expect trim(blank(530, none, none), shape, 40) succeeds
  expect trim(blank(529.999, none, none), shape, 40) fails :too_short(530)
}

test "a long butt is shortened to keep it out of the cut at the thin end" {
  expect trim(blank(650, 600, none), shape, 40)
    == Trim { off_start: 90, off_finish: 30, start_butt_left: 500, finish_butt_left: none }
  expect trim(blank(650, 640, none), shape, 40) fails :butt_too_long(:start)
}
