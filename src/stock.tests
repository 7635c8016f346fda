// It's 530 from tip to tip.
const shape = Shape { depth: PerEnd { start: 10, finish: 20 }, between_base_lines: 500 }

fn blank(length: Span, start_butt: Span?, finish_butt: Span?) -> Blank {
  Blank { length, butt: PerEnd { start: start_butt, finish: finish_butt } }
}

test "the spare length is shared so that both butts come out alike" {
  expect trim(blank(600, 140, 100), shape, 40) == Trim {
    sawn_off: PerEnd { start: 60, finish: 10 },
    butt_left: PerEnd { start: 70, finish: 70 },
  }
}

test "a short butt isn't trimmed at all" {
  expect trim(blank(600, 200, 65), shape, 40) == Trim {
    sawn_off: PerEnd { start: 70, finish: 0 },
    butt_left: PerEnd { start: 120, finish: 45 },
  }
}

test "a single-butted tube is trimmed at its thin end" {
  expect trim(blank(650, 120, none), shape, 40) == Trim {
    sawn_off: PerEnd { start: 0, finish: 120 },
    butt_left: PerEnd { start: 110, finish: none },
  }

  expect trim(blank(650, none, 120), shape, 40) == Trim {
    sawn_off: PerEnd { start: 120, finish: 0 },
    butt_left: PerEnd { start: none, finish: 100 },
  }
}

test "exactly the least butt is enough" {
  expect trim(blank(600, 140, 100), shape, 70) succeeds
  expect trim(blank(600, 140, 100), shape, 70.001) fails :too_little_butt(:start, 70)
  expect trim(blank(600, 200, 65), shape, 45.001) fails :too_little_butt(:finish, 45)
}

test "the stock has to reach from tip to tip" {
  expect trim(blank(530, none, none), shape, 40) succeeds
  expect trim(blank(529.999, none, none), shape, 40) fails :too_short(530)
}

test "a long butt is shortened to keep it out of the cut at the thin end" {
  expect trim(blank(650, 600, none), shape, 40) == Trim {
    sawn_off: PerEnd { start: 90, finish: 30 },
    butt_left: PerEnd { start: 500, finish: none },
  }

  expect trim(blank(650, 640, none), shape, 40) fails :butt_too_long(:start)
}
