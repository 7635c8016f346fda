import ./frame { Frame, Oval }
import ./mm { Mm }
import ./samples

const quarters: List<Bearing> = [vec2(1.0, 0.0), vec2(0.0, 1.0), vec2(-1.0, 0.0), vec2(0.0, -1.0)]

fn quarter_contacts(frame: Frame, tube: Tube, end: End, earlier: [Tube]) -> List<(Mm, Tube)> {
  joint = Joint.new(Layout.of(frame), tube, end, F64(frame.tubing(tube).wall), earlier)
  joint.contacts(quarters).map(contact => (mm.nearest(contact.setback), contact.against))
}

test "a square joint is cut back by the host's radius, and the inside of the wall sets its ears" {
  // The ears are at sqrt(18² - 13.8²).
  expect quarter_contacts(samples.square(), :top_tube, :finish, [:head_tube])
    == [(18, :head_tube), (11.557, :head_tube), (18, :head_tube), (11.557, :head_tube)]
}

test "a slanted joint touches with the outside of the wall in its crotch, and the inside opposite" {
  // The sine is 0.8 and the cosine 0.6, so the top is at (18 - 15.4 * 0.6) / 0.8, the bottom at
  // (18 + 15.9 * 0.6) / 0.8 and the sides at sqrt(18² - 15.4²) / 0.8.
  expect quarter_contacts(samples.square(), :down_tube, :finish, [:head_tube])
    == [(10.95, :head_tube), (11.648, :head_tube), (34.425, :head_tube), (11.648, :head_tube)]
}

test "in a crowded joint, the tube that's touched first sets the cut" {
  // The top is at (14.3 + 15.9 * 0.6) / 0.8, and the bottom at sqrt(20² - 15.4²).
  expect quarter_contacts(samples.square(), :down_tube, :start, [:shell, :seat_tube])
    == [(29.8, :seat_tube), (20, :shell), (12.761, :shell), (20, :shell)]
}

test "an earlier tube doesn't go on through the far side of its host" {
  // If the seat tube did, it would be touched at (14.3 - 19.5 * 0.2) / 0.98, which is over 10.
  var frame = samples.square()
  frame.stack = 192
  frame.head_tube.tubing.diameter = 44
  frame.down_tube.tubing.diameter = 40
  expect quarter_contacts(frame, :down_tube, :start, [:shell, :seat_tube])[2] == (4.444, :shell)
}

test "a tube has to land on its host all the way round" {
  var frame = samples.square()
  frame.top_tube.below_head_tube_top = 10
  expect quarter_contacts(frame, :top_tube, :finish, [:head_tube]) fails Overhang {
    tube: :top_tube,
    host: :head_tube,
  }
}

test "an oval's wall is filed square to its surface, and not toward its center" {
  // This bearing faces the place that's (9.6, 7.2) from the center of a 32 by 18 oval. The wall is
  // 0.5, so its inside is 7.2 - 0.5 * 0.9214 to the side, and touches at sqrt(18² - 6.7393²).
  var frame = samples.square()
  frame.top_tube.tubing.ovals = [Oval { at: :front, tall: 32, wide: 18 }]
  joint = Joint.new(Layout.of(frame), :top_tube, :finish, 0.5, [:head_tube])
  bearing = vec2(9.6 / 256.0, 7.2 / 81.0).normalize_or_zero()
  expect mm.nearest(joint.contacts([bearing])[0].setback) == 16.691
}

test "a tall oval at a slant has its tip beyond the middle of the joint" {
  // The top is at (18 - 34.5 * 0.6) / 0.8, the bottom at (18 + 35 * 0.6) / 0.8 and the sides at
  // sqrt(18² - 9.5²) / 0.8.
  var frame = samples.square()
  frame.head_tube.length += 30
  frame.down_tube.above_head_tube_bottom += 30
  frame.down_tube.tubing.ovals = [Oval { at: :front, tall: 70, wide: 20 }]
  expect quarter_contacts(frame, :down_tube, :finish, [:head_tube])
    == [(-3.375, :head_tube), (19.111, :head_tube), (48.75, :head_tube), (19.111, :head_tube)]
}

test "a later tube is cut to fit an earlier one's oval" {
  // The seat tube's front is now 10 from its center, so the top is at (10 + 15.9 * 0.6) / 0.8.
  var frame = samples.square()
  frame.seat_tube.tubing.ovals = [Oval { at: :bottom, tall: 20, wide: 40 }]
  expect quarter_contacts(frame, :down_tube, :start, [:shell, :seat_tube])[0]
    == (24.425, :seat_tube)

  // At 40 by 38, it meets the sides of a thin tube too, at 20 * sqrt(1 - (4.5 / 19)²) / 0.8.
  frame.seat_tube.tubing.ovals = [Oval { at: :bottom, tall: 40, wide: 38 }]
  frame.down_tube.tubing.diameter = 10
  expect quarter_contacts(frame, :down_tube, :start, [:shell, :seat_tube])[1]
    == (24.289, :seat_tube)
}

test "a later tube is cut to fit the part of an oval that's beyond the middle of its joint" {
  // The down tube's top side aims 70 / 0.8 above its joint, and the top tube's underside is 65
  // above it. So they meet (87.5 - 65) / 0.75 from the head tube's center, which is 15 past a flat
  // end.
  var frame = samples.square()
  frame.down_tube.tubing.ovals = [Oval { at: :front, tall: 140, wide: 20 }]
  frame.top_tube.tubing.ovals = [Oval { at: :front, tall: 40, wide: 10 }]
  expect quarter_contacts(frame, :top_tube, :finish, [:head_tube, :down_tube])[2]
    == (30, :down_tube)
}

test "a rim has to stay above the oval half of its host, even if that oval is a circle" {
  // The seat tube's middle is just below the level top tube's underside, which is 375 up, or at it.
  var frame = samples.square()
  (tall, wide) = each((Mm(24), Mm(33)), (28.6, 28.6), (40, 20))
  frame.seat_tube.tubing.ovals = [Oval { at: :bottom, tall, wide }]
  frame.top_tube.tubing.diameter = 20
  space = each(Mm(0.001), 0)
  frame.seat_tube.length = (375 - space) * 2
  frame.top_tube.below_seat_tube_top = frame.seat_tube.length - 385
  if space > 0 {
    expect quarter_contacts(frame, :top_tube, :start, [:seat_tube])[2] == (14.3, :seat_tube)
  } else {
    expect quarter_contacts(frame, :top_tube, :start, [:seat_tube]) fails OvalHost {
      tube: :top_tube,
      host: :seat_tube,
    }
  }
}

test "a rim that's both above its host's top and level with its oval half is an overhang" {
  // The rim runs from 205 up to 565. The seat tube's middle is at 210, and its top at 420.
  var frame = samples.square()
  frame.seat_tube.tubing.ovals = [Oval { at: :bottom, tall: 24, wide: 33 }]
  frame.top_tube.tubing.ovals = [Oval { at: :rear, tall: 360, wide: 20 }]
  expect quarter_contacts(frame, :top_tube, :start, [:seat_tube]) fails Overhang {
    tube: :top_tube,
    host: :seat_tube,
  }
}
