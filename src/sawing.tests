// Which end of its stock a tube is sawn at, in the owner's own plans. stock.tests has the
// arithmetic.
import ./frame { Butt, Frame, Oval, Stock, Tubing }
import ./parts { Tube }
import ./printouts { report_of }
import ./samples { rear_of }

fn cut_list_entry(design: Frame, tube: Tube) -> Text {
  printed = report_of(design)
  printed.split_text("\n\n").first_where(entry => entry.starts_with(tube.name))
    else panic("the tube is listed")
}

// The tube's entry is as it is in the frame that it's `like`, until the rows on sawing.
// ovals.tests checks those frames in full.
fn expect_sawing(design: Frame, like: Frame, tube: Tube, rows: [Str]) {
  usual = cut_list_entry(like, tube)
  (unchanged, _) = usual.cut_text("\n  saw off stock")
  expect cut_list_entry(design, tube) == "{unchanged}\n  {rows.join("\n  ")}"
}

test "stays with no butts are sawn at their round ends, even if the oval is a circle" {
  like = samples.oval_stays()
  var road = copy like
  edit rear = rear_of(edit road)
  rear.chainstays.tubing.stock = Stock { length: 430 }
  rear.seatstays.tubing.stock = Stock { length: 560, butts: [] }
  for chainstay in [Tube.left_chainstay, :right_chainstay] {
    expect_sawing(road, like, chainstay, [
      "saw off stock, rear     39.385",
      "saw off stock, front    0.000",
    ])
  }

  for seatstay in [Tube.left_seatstay, :right_seatstay] {
    expect_sawing(road, like, seatstay, [
      "saw off stock, bottom   88.441",
      "saw off stock, top      0.000",
    ])
  }
}

test "stock with no butts is sawn at its top or front if it has a bottom oval, two ovals or none" {
  // Each wall is as thick as the butts that it replaces, so the cuts are the same.
  like = samples.oval_seat_and_down_tubes()
  var road = copy like
  road.seat_tube.tubing = Tubing {
    ..like.seat_tube.tubing,
    wall: 0.9,
    stock: Stock { length: 635 },
  }

  road.down_tube.tubing = Tubing {
    ..like.down_tube.tubing,
    wall: 0.8,
    stock: Stock { length: 650 },
  }

  road.top_tube.tubing = Tubing { ..like.top_tube.tubing, wall: 0.8, stock: Stock { length: 600 } }
  expect_sawing(road, like, :seat_tube, [
    "saw off stock, bottom   0.000",
    "saw off stock, top      111.637",
  ])
  expect_sawing(road, like, :down_tube, [
    "saw off stock, rear     0.000",
    "saw off stock, front    59.061",
  ])
  expect_sawing(road, like, :top_tube, [
    "saw off stock, rear     0.000",
    "saw off stock, front    77.405",
  ])
}

test "a butt comes first, so the oval at the other end is sawn" {
  var road = samples.without_stays(samples.owners_road())
  road.top_tube.tubing = Tubing {
    diameter: 28.6,
    wall: 0.5,
    stock: Stock { length: 600, butts: [Butt { at: :rear, length: 130, wall: 0.8 }] },
    ovals: [Oval { at: :front, tall: 32, wide: 25 }],
  }

  expect cut_list_entry(road, :top_tube) == """
    top_tube, 28.6 diameter
      length, tip to tip      521.288
      between base lines      499.919
      between cuts, top       505.570
      between cuts, left      520.690
      between cuts, bottom    506.609
      between cuts, right     520.690
      rear end                mitered to seat_tube
      front end               mitered to head_tube
      oval, front             32 tall, 25 wide
      saw off stock, rear     0.000
      butt remaining, rear    117.217
      saw off stock, front    78.712
    """
}
