// The owner's own plans for frames with ovals. Each test shows just the tubes and templates that
// its ovals change.
import ./frame { Frame, Oval, Tubing }
import ./printouts { report_of }
import ./samples

const round_report: Str = embed "golden/owners_road.txt"

test "the plan with no ovals is the one that the others are compared with" {
  expect report_of(samples.owners_road()) == round_report
}

// The title, each tube's entry in the cut list, and each template.
fn blocks(printed: Str) -> List<Text> {
  body = printed.strip_suffix("\n") else panic("a report ends with a whole line")
  body.split_text("\n\n").map(block => "{block}")
}

// Returns the blocks of a frame's report that differ from the ones in the same places of the round
// frame's.
fn changes_from_round(design: Frame) -> Text {
  var round = blocks(round_report), changed = List<Text>()
  if design.rear is none { round.retain(block => not block.contains("stay")) }

  printed = blocks(report_of(design))
  expect printed.size == round.size
  for at, block in printed {
    if block != round[at] { changed.push(block) }
  }

  changed.join("\n\n")
}

test "oval chainstays and tapered seatstays" {
  expect changes_from_round(samples.oval_stays()) == """
    left_chainstay, 12.5 diameter
      length, tip to tip      390.615
      between base lines      383.650
      between cuts, top       390.589
      between cuts, left      383.650
      between cuts, bottom    390.589
      between cuts, right     385.524
      rear end                square
      front end               mitered to shell
      oval, front             30 tall, 17 wide

    right_chainstay, 12.5 diameter
      length, tip to tip      390.615
      between base lines      383.650
      between cuts, top       390.589
      between cuts, left      385.524
      between cuts, bottom    390.589
      between cuts, right     383.650
      rear end                square
      front end               mitered to shell
      oval, front             30 tall, 17 wide

    left_seatstay, 11 diameter
      length, tip to tip      471.559
      between base lines      453.512
      between cuts, rear      466.494
      between cuts, left      471.235
      between cuts, front     454.890
      between cuts, right     458.701
      bottom end              square
      top end                 mitered to seat_tube
      oval, top               16 tall, 16 wide

    right_seatstay, 11 diameter
      length, tip to tip      471.559
      between base lines      453.512
      between cuts, rear      466.494
      between cuts, left      458.701
      between cuts, front     454.890
      between cuts, right     471.235
      bottom end              square
      top end                 mitered to seat_tube
      oval, top               16 tall, 16 wide

    TEMPLATE for left_chainstay, front end
        around    height  mark
         0.000     6.939  top
        18.812     1.874  right
        37.623     6.939  bottom
        56.435     0.000  left
        75.246     6.939  top

    TEMPLATE for right_chainstay, front end
        around    height  mark
         0.000     6.939  top
        18.812     0.000  right
        37.623     6.939  bottom
        56.435     1.874  left
        75.246     6.939  top
    """
}

test "a down tube that's oval at both ends, cut to fit an oval seat tube" {
  expect changes_from_round(samples.oval_seat_and_down_tubes()) == """
    seat_tube, 28.6 diameter
      length, tip to tip      523.363
      between base lines      520.000
      between cuts, rear      523.363
      between cuts, left      520.000
      between cuts, front     523.363
      between cuts, right     520.000
      bottom end              mitered to shell
      top end                 square
      oval, bottom            24 tall, 33 wide
      saw off stock, bottom   0.000
      butt remaining, bottom  116.637
      saw off stock, top      111.637

    down_tube, 31.8 diameter
      length, tip to tip      590.939
      between base lines      563.575
      between cuts, top       584.286
      between cuts, left      582.349
      between cuts, bottom    570.223
      between cuts, right     582.349
      rear end                mitered to shell and seat_tube
      front end               mitered to head_tube
      oval, rear              27 tall, 36 wide
      oval, front             36 tall, 27 wide
      saw off stock, rear     56.564
      butt remaining, rear    76.788
      saw off stock, front    2.497
      butt remaining, front   76.787

    TEMPLATE for seat_tube, bottom end
        around    height  mark
         0.000     3.363  rear
        22.524     0.000  left
        45.047     3.363  front
        67.571     0.000  right
        90.094     3.363  rear

    TEMPLATE for down_tube, rear end
        around    height  mark
         0.000     0.000  top
        24.866     2.098  left
        49.733     6.648  bottom
        74.599     2.098  right
        99.466     0.000  top

    TEMPLATE for down_tube, front end
        around    height  mark
         0.000    20.711  top
        24.866    16.676  right
        49.733     0.000  bottom
        74.599    16.676  left
        99.466    20.711  top
    """
}

test "an oversize top tube, squeezed to the width of the seat tube" {
  var road = samples.without_stays(samples.owners_road())
  road.top_tube.tubing = Tubing {
    diameter: 31.8,
    wall: 0.6,
    ovals: [Oval { at: :rear, tall: 35, wide: 28.6 }],
  }

  expect changes_from_round(road) == """
    top_tube, 31.8 diameter
      length, tip to tip      525.681
      between base lines      499.290
      between cuts, top       506.282
      between cuts, left      525.341
      between cuts, bottom    505.916
      between cuts, right     525.341
      rear end                mitered to seat_tube
      front end               mitered to head_tube
      oval, rear              35 tall, 28.6 wide

    TEMPLATE for top_tube, rear end
        around    height  mark
         0.000     6.992  top
        25.039    13.967  left
        50.078     0.000  bottom
        75.117    13.967  right
       100.156     6.992  top

    TEMPLATE for top_tube, front end
        around    height  mark
         0.000     0.000  top
        24.976    12.084  right
        49.951     6.626  bottom
        74.927    12.084  left
        99.903     0.000  top
    """
}
