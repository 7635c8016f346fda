# Miter
Turns a bicycle frame's dimensions into tube lengths and wraparound cutting templates, including the crowded joints where one tube meets two others. It traces the joints with the GNU C library's `atan2`, `hypot` and `sqrt`, so building it needs a C compiler.

    stet build
    tmp/main examples/road.json                            # the cut list and every coordinate
    tmp/main --html examples/road.json > tmp/road.html     # full-size templates, to print at 100%

It exits with 1 if the frame can't be made, 2 if the input is wrong, and 3 if the output was lost.

## Describing a frame
Start from [examples/road.json](examples/road.json). Lengths are in millimeters, with up to three decimal places, and are measured along center lines. Tubes are round and straight.

| Field | Meaning |
|-|-|
| `tolerance` | How far a template's outline may be from the true cut |
| `min_butt` | How much of a thickened end must be left beyond the deepest point of its cut. It's 40 if left out |
| `order` | Every tube once, in the order of assembly. A tube comes after those that it ends on |
| `stack`, `reach` | How far the top of the head tube is above and ahead of the bottom bracket's center |
| `shell` | The bottom bracket shell's `width` |
| `head_tube`, `seat_tube` | Its `length`, and its `angle` in degrees from level. The seat tube's length is from the bottom bracket's center to its top |
| `down_tube`, `top_tube` | Where it meets each upright: `above_head_tube_bottom`, `below_head_tube_top` and `below_seat_tube_top` |
| `rear` | Optional. `axle_distance` is from the bottom bracket to the axle, seen from the side. `drop` is how far the axle is above the bottom bracket. `spacing` is how far apart the left and right stays' center lines are at the axle |
| `rear.chainstays`, `rear.seatstays` | Each stay aims at the axle from `offset` beside the frame's middle, and stops `dropout` short of it. The seatstays start `below_seat_tube_top` |
| `tubing` | Each tube's outside `diameter` and its `wall`, and optionally its `stock` |
| `stock` | The `length` as bought, and its `butts`. Each has a `length`, a `wall`, and the end that it's `at`: `bottom` or `top` for the uprights and seatstays, `left` or `right` for the shell, and otherwise `rear` or `front` |

## Using a template
Wrap it printed side out, with the curve toward the end of the tube, and file straight through the wall. The cut allows for the wall, so it needs no bevel.

- `around` is measured rightward from the seam, and `height` up from the *base line*, a ring through the deepest point of the cut. A square end is its own base line.
- Four marks name the sides of the tube as the rider sees them. Line up the marks of the same name at the two ends.
- The cut list gives the distance between the two base lines, and between the two cuts along each mark.
- For a tube with `stock`, it says how much to saw off each end to reach the tips.

## What's proved
- The tubes that an end has to fit are exactly those of its joint that come earlier in the order. Of two tubes that end on the same one, just one gives way. Working out the shape of that cut is only tested.
- Every template goes once round, never turns back, and closes exactly on its starting height.
- An outline keeps every alignment mark, and passes within a given distance of every point that was surveyed on the cut. That this distance and the survey add up to your tolerance is only tested.
- A plan has every tube in the order, and every butt in it has at least `min_butt` left. A tube's stock is refused only if no position along it would do. Both take the cuts' depths as traced, which is only tested.
- Nothing is printed to cut by unless the whole plan was worked out.

## What's only tested
The geometry, the tolerance, the marks and the lengths are compared with hand-worked joints, and with a separate model of solid rods on generated frames and orders. The refusals of tubes that collide or overhang, reading the file and both printed forms have example tests. The C code isn't proved, and runs in a sandbox. The size of each of its answers, and the order of the surveyed points, are checked on every call.
