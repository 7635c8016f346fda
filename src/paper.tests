import vectors { vec2 }
import ./frame { Frame }
import ./printouts { report_of }
import ./samples { rear_of }

type Millimeters = Int where 1 <= it <= 500
type Degrees = Int where 0 <= it < 360
type Tenths = Int where 0 <= it <= 20

test "a sheet's allowance is the extra distance that a walk along its middle finds" (
  tall: Millimeters,
  wide: Millimeters,
  degrees: Degrees,
  tenths: Tenths,
) {
  oval = Section { half_tall: F64(tall) / 2.0, half_wide: F64(wide) / 2.0 }
  thickness = F64(tenths) / 10.0
  var bearing = vec2(1.0, 0.0), here = vec2(oval.half_tall + thickness / 2.0, 0.0), walked = 0.0
  for step in 1..=100_000 {
    angle = F64(degrees).to_radians() * F64(step) / 100_000.0
    under = vec2(oval.half_tall * angle.cos(), oval.half_wide * angle.sin())
    bearing = vec2(under.x / F64(tall * tall), under.y / F64(wide * wide)).normalize_or_zero()
    next = under + bearing * (thickness / 2.0)
    walked += (next - here).length()
    here = next
  }

  extra = walked - oval.distances_around([bearing])[0]
  expect (allowances([bearing], mm.nearest(thickness))[0] - extra).abs() < 0.0002
}

// This is the frame in the owner's own plans for paper of several thicknesses.
fn with_raised_down_tube(paper: Paper) -> Frame {
  var road = samples.owners_road()
  road.paper = paper
  road.down_tube.above_head_tube_bottom = 41
  road
}

const main_triangle_cut_list = """
  CUT LIST, in millimeters

  shell, 40 diameter
    length, tip to tip      68.000
    right end               square
    left end                square

  head_tube, 36 diameter
    length, tip to tip      150.000
    bottom end              square
    top end                 square

  seat_tube, 28.6 diameter
    length, tip to tip      525.153
    between base lines      520.000
    between cuts, rear      525.153
    between cuts, left      520.000
    between cuts, front     525.153
    between cuts, right     520.000
    bottom end              mitered to shell
    top end                 square
    saw off stock, bottom   0.000
    butt remaining, bottom  114.847
    saw off stock, top      109.847

  down_tube, 31.8 diameter
    length, tip to tip      594.745
    between base lines      561.104
    between cuts, top       579.402
    between cuts, left      586.279
    between cuts, bottom    574.255
    between cuts, right     586.279
    rear end                mitered to shell and seat_tube
    front end               mitered to head_tube
    saw off stock, rear     51.297
    butt remaining, rear    75.552
    saw off stock, front    3.958
    butt remaining, front   75.552

  top_tube, 28.6 diameter
    length, tip to tip      522.595
    between base lines      500.280
    between cuts, top       505.931
    between cuts, left      522.234
    between cuts, bottom    506.184
    between cuts, right     522.234
    rear end                mitered to seat_tube
    front end               mitered to head_tube
    saw off stock, rear     57.077
    butt remaining, rear    60.140
    saw off stock, front    20.328
    butt remaining, front   60.140
  """

fn expect_main_triangle(paper: Paper, templates: Str) {
  road = samples.without_stays(with_raised_down_tube(paper))
  expect report_of(road) == "{main_triangle_cut_list}\n\n{templates}"
}

test "with no thickness, the templates are for the bare tube" {
  expect_main_triangle(0, """
    TEMPLATE for seat_tube, bottom end
        around    height  mark
         0.000     5.153  rear
        22.462     0.000  left
        44.925     5.153  front
        67.387     0.000  right
        89.850     5.153  rear

    TEMPLATE for down_tube, rear end
        around    height  mark
         0.000     0.000  top
        24.976     6.265  left
        49.951    13.151  bottom
        74.927     6.265  right
        99.903     0.000  top

    TEMPLATE for down_tube, front end
        around    height  mark
         0.000    18.298  top
        24.976    18.910  right
        49.951     0.000  bottom
        74.927    18.910  left
        99.903    18.298  top

    TEMPLATE for top_tube, rear end
        around    height  mark
         0.000     5.651  top
        22.462    12.687  left
        44.925     0.000  bottom
        67.387    12.687  right
        89.850     5.651  top

    TEMPLATE for top_tube, front end
        around    height  mark
         0.000     0.000  top
        22.462     9.267  right
        44.925     5.904  bottom
        67.387     9.267  left
        89.850     0.000  top

    """)
}

test "ordinary paper" {
  expect_main_triangle(0.1, """
    TEMPLATE for seat_tube, bottom end, on 0.1 paper
        around    height  mark
         0.000     5.153  rear
        22.541     0.000  left
        45.082     5.153  front
        67.623     0.000  right
        90.164     5.153  rear

    TEMPLATE for down_tube, rear end, on 0.1 paper
        around    height  mark
         0.000     0.000  top
        25.054     6.265  left
        50.108    13.151  bottom
        75.163     6.265  right
       100.217     0.000  top

    TEMPLATE for down_tube, front end, on 0.1 paper
        around    height  mark
         0.000    18.298  top
        25.054    18.910  right
        50.108     0.000  bottom
        75.163    18.910  left
       100.217    18.298  top

    TEMPLATE for top_tube, rear end, on 0.1 paper
        around    height  mark
         0.000     5.651  top
        22.541    12.687  left
        45.082     0.000  bottom
        67.623    12.687  right
        90.164     5.651  top

    TEMPLATE for top_tube, front end, on 0.1 paper
        around    height  mark
         0.000     0.000  top
        22.541     9.267  right
        45.082     5.904  bottom
        67.623     9.267  left
        90.164     0.000  top

    """)
}

test "the thickest card" {
  expect_main_triangle(2, """
    TEMPLATE for seat_tube, bottom end, on 2 paper
        around    height  mark
         0.000     5.153  rear
        24.033     0.000  left
        48.066     5.153  front
        72.100     0.000  right
        96.133     5.153  rear

    TEMPLATE for down_tube, rear end, on 2 paper
        around    height  mark
         0.000     0.000  top
        26.546     6.265  left
        53.093    13.151  bottom
        79.639     6.265  right
       106.186     0.000  top

    TEMPLATE for down_tube, front end, on 2 paper
        around    height  mark
         0.000    18.298  top
        26.546    18.910  right
        53.093     0.000  bottom
        79.639    18.910  left
       106.186    18.298  top

    TEMPLATE for top_tube, rear end, on 2 paper
        around    height  mark
         0.000     5.651  top
        24.033    12.687  left
        48.066     0.000  bottom
        72.100    12.687  right
        96.133     5.651  top

    TEMPLATE for top_tube, front end, on 2 paper
        around    height  mark
         0.000     0.000  top
        24.033     9.267  right
        48.066     5.904  bottom
        72.100     9.267  left
        96.133     0.000  top

    """)
}

test "a whole frame on thin card" {
  var road = with_raised_down_tube(paper: 0.25)
  edit rear = rear_of(edit road)
  rear.chainstays.offset = 17
  rear.seatstays.offset = 5
  rear.seatstays.below_seat_tube_top = 55

  expect report_of(road) == """
    {main_triangle_cut_list}

    left_chainstay, 22.2 diameter
      length, tip to tip      370.978
      between base lines      366.607
      between cuts, top       370.849
      between cuts, left      366.607
      between cuts, bottom    370.849
      between cuts, right     369.237
      rear end                square
      front end               mitered to shell

    right_chainstay, 22.2 diameter
      length, tip to tip      370.978
      between base lines      366.607
      between cuts, top       370.849
      between cuts, left      369.237
      between cuts, bottom    370.849
      between cuts, right     366.607
      rear end                square
      front end               mitered to shell

    left_seatstay, 16 diameter
      length, tip to tip      446.080
      between base lines      430.300
      between cuts, rear      442.703
      between cuts, left      445.456
      between cuts, front     431.310
      between cuts, right     435.742
      bottom end              square
      top end                 mitered to seat_tube

    right_seatstay, 16 diameter
      length, tip to tip      446.080
      between base lines      430.300
      between cuts, rear      442.703
      between cuts, left      430.853
      between cuts, front     431.310
      between cuts, right     445.456
      bottom end              square
      top end                 mitered to seat_tube and left_seatstay

    TEMPLATE for seat_tube, bottom end, on 0.25 paper
        around    height  mark
         0.000     5.153  rear
        22.659     0.000  left
        45.317     5.153  front
        67.976     0.000  right
        90.635     5.153  rear

    TEMPLATE for down_tube, rear end, on 0.25 paper
        around    height  mark
         0.000     0.000  top
        25.172     6.265  left
        50.344    13.151  bottom
        75.516     6.265  right
       100.688     0.000  top

    TEMPLATE for down_tube, front end, on 0.25 paper
        around    height  mark
         0.000    18.298  top
        25.172    18.910  right
        50.344     0.000  bottom
        75.516    18.910  left
       100.688    18.298  top

    TEMPLATE for top_tube, rear end, on 0.25 paper
        around    height  mark
         0.000     5.651  top
        22.659    12.687  left
        45.317     0.000  bottom
        67.976    12.687  right
        90.635     5.651  top

    TEMPLATE for top_tube, front end, on 0.25 paper
        around    height  mark
         0.000     0.000  top
        22.659     9.267  right
        45.317     5.904  bottom
        67.976     9.267  left
        90.635     0.000  top

    TEMPLATE for left_chainstay, front end, on 0.25 paper
        around    height  mark
         0.000     4.242  top
        17.632     2.630  right
        35.264     4.242  bottom
        52.897     0.000  left
        70.529     4.242  top

    TEMPLATE for right_chainstay, front end, on 0.25 paper
        around    height  mark
         0.000     4.242  top
        17.632     0.000  right
        35.264     4.242  bottom
        52.897     2.630  left
        70.529     4.242  top

    TEMPLATE for left_seatstay, top end, on 0.25 paper
        around    height  mark
         0.000    12.403  rear
        12.763     5.442  right
        25.525     1.010  front
        38.288    15.156  left
        51.051    12.403  rear

    TEMPLATE for right_seatstay, top end, on 0.25 paper
        around    height  mark
         0.000    12.403  rear
        12.763    15.156  right
        25.525     1.010  front
        38.288     0.553  left
        51.051    12.403  rear

    """
}
