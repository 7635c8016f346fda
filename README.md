# Miter
Turns a bicycle frame's dimensions into tube lengths and wraparound cutting templates, including the crowded joints where one tube meets two others. It traces the joints with the GNU C library's `atan2`, `hypot` and `sqrt`, so building it needs a C compiler.

    stet build
    tmp/main examples/road.json                            # the cut list and every coordinate
    tmp/main --html examples/road.json > tmp/road.html     # full-size templates, to print at 100%

It exits with 1 if the frame can't be made, 2 if the input is wrong, and 3 if the output was lost. An order that repeats a tube, leaves one out or names one that the frame doesn't have is wrong input. One whose only fault is a tube that comes before its host can't be made.

## Describing a frame
Start from [examples/road.json](examples/road.json). Lengths are in millimeters, with up to three decimal places, and are measured along center lines. Tubes are straight, and round unless an end has an oval, as in [examples/oval_chainstays.json](examples/oval_chainstays.json).

| Field | Meaning |
|-|-|
| `tolerance` | How far a template's outline may be from the true cut |
| `paper` | The thickness of the sheet that you print on, from 0 to 2. It's 0 if left out, which sizes the templates for the bare tube. It changes nothing in the cut list |
| `min_butt` | How much of a thickened end must be left beyond the deepest point of its cut. It's 40 if left out |
| `order` | Every tube once, in the order of assembly. A tube comes after those that it ends on |
| `stack`, `reach` | How far the top of the head tube is above and ahead of the bottom bracket's center |
| `shell` | The bottom bracket shell's `width` |
| `head_tube`, `seat_tube` | Its `length`, and its `angle` in degrees from level. The seat tube's length is from the bottom bracket's center to its top |
| `down_tube`, `top_tube` | Where it meets each upright: `above_head_tube_bottom`, `below_head_tube_top` and `below_seat_tube_top` |
| `rear` | Optional. `axle_distance` is from the bottom bracket to the axle, seen from the side. `drop` is how far the axle is above the bottom bracket. `spacing` is how far apart the left and right stays' center lines are at the axle |
| `rear.chainstays`, `rear.seatstays` | Each stay aims at the axle from `offset` beside the frame's middle, and stops `dropout` short of it. The seatstays start `below_seat_tube_top` |
| `tubing` | Each tube's outside `diameter` and its `wall`, and optionally its `stock` and `ovals` |
| `stock` | The `length` as bought, and its `butts`. Each has a `length`, a `wall`, and the end that it's `at`: `bottom` or `top` for the uprights and seatstays, `left` or `right` for the shell, and otherwise `rear` or `front` |
| `ovals` | Up to one for each mitered end. Each has the end that it's `at`, as a butt does, and the size of its outside: `wide` between its left and right marks, and `tall` between the other two. It holds for the nearer half of the tube. The sizes may be equal, for a tapered stay. The wall at that end must be thinner than the smaller size squared, over twice the larger |

## Using a template
Wrap it printed side out, with the curve toward the end of the tube, and file straight through the wall. The cut allows for the wall, so it needs no bevel.

- `around` is measured along the flat sheet, rightward from the seam, and `height` up from the *base line*, a ring through the deepest point of the cut. A square end is its own base line.
- Four marks name the sides of the tube as the rider sees them. Line up the marks of the same name at the two ends.
- On an oval end, set the marks on the oval's axes. File square to the surface.
- A template is as wide as the tube's circumference or its oval's perimeter, plus π times `paper`, so that its edges meet. On an oval, most of the extra goes where the sheet bends most. If `paper` is above 0, the report and the page both give it.
- A template that's more than 182 wide won't fit upright A4. The page warns of each one before the first tube, in the order of the templates, and still draws it whole. Print it sideways or on a larger sheet, at full size. The text report has no warning.
- The cut list gives the distance between the two base lines, and between the two cuts along each mark.
- For a tube with `stock`, it says how much to saw off each end to reach the tips. Stock with no butts and just one oval is sawn only at its other end. An empty list counts as no butts, and an oval with equal sizes counts as an oval.

**An oval end can still be sawn** if the stock has two ovals, or if it has any butt, since the butts come first. If you bought such a tube already oval, check what the cut list takes off that end before you saw it.

A later tube is cut to fit an earlier one's unfiled shape. So where three tubes meet, a small groove can be left at the edge of the earlier cut, whatever the tolerance. It's about 1 mm if the walls are 2 mm thick. If a much larger tube comes second, and the two meet their host at nearly one point, its cut can also leave an open slit on each side, about 1 mm wide and a few long. The command doesn't warn of that, so put the larger tube first.

## What's proved
These rules hold for any frame, with or without ovals, and on any paper. They're about the figures that are worked out. That your file is read rightly, and that the report and the page show those figures rightly, are only tested. The proofs don't rule out a crash.

- **The order.** An order is accepted if it has each tube once, after the tubes that it ends on. Any other is refused, for a true reason, and a mistyping is reported ahead of a tube that comes before its host. Every tube in the order is worked out.
- **Who fits whom.** Each end is cut to fit the earlier tubes of its joint, and no others. Of two tubes that end on the same one, just one gives way. Which tube ends on which, where each tube lies, and the shapes of the tubes and their cuts, are only tested.
- **Closing.** Every template closes exactly on its starting height. That it runs from one edge to the other and never turns back is checked on every run. Its width, with the allowance for `paper`, and the places of its marks are only tested.
- **The outline.** A cut is first measured at many points, called its *survey*. On the flat sheet, the outline and the path through those points are close: each point is within half your tolerance of the outline, and all of the outline is that near the path. The cut's depth is the height of the highest point. That the survey follows the true cut, so that the wrapped template meets your whole tolerance, is only tested.
- **The butts.** A tube lies within its stock, every butt has at least `min_butt` left, and none reaches the cut at the other end. `saw off stock` and `butt remaining` are right, and no other safe way to saw the stock would leave the shorter butt longer. Stock is refused only if there's no safe way to saw it. All this relies on finding the tube's stock, its length and the depth of each cut, which is only tested.
- **Ovals.** Stock with no butts and just one oval has nothing sawn off that end. An oval is accepted only at a mitered end, and only if the wall there is thinner than the oval's tightest radius. Finding that end's wall, and accepting every good oval, are only tested.
- **Wide templates.** The check of a template gives a warning just if its last `around` is more than 182. That the page checks every template, and shows each warning, is only tested.
- **All or nothing.** Nothing is printed to cut by unless every tube was worked out. The command exits with 2 if it refuses what's in the file, which includes any order that doesn't have just the frame's tubes, once each. It exits with 1 if it finds that any other frame can't be made. Otherwise it exits with 0 if all the output was written, and with 3 if it wasn't. That it refuses just the frames whose geometry is at fault, such as those whose tubes collide, is only tested.

## What's only tested
A separate model of solid rods, in src/model.tests and src/faults.tests, is compared with generated frames, ovals, orders, stock, paper and mistyped dimensions:

- The outline and the true cut are each within the tolerance of the other. The model tries a few hundred places on each, and like the survey it could miss a sliver where two tubes only graze.
- The marks, each end's wall, each cut's depth and every figure in the cut list agree with it.
- A frame that's refused really has the fault that's named, and one that's accepted has none. Collisions, overhangs, widths, `min_butt` and the seat tube's oval half are also tried on both sides of a limit.

The cut list and the refusals are compared with and without `paper`, on generated frames and on both sides of those limits.

The page's warnings are compared with the widths in the text report, on generated frames, and are tried on both sides of 182.

Some joints are also worked out by hand, and the distance round an oval is compared with known perimeters and with a walk along its outline, or along the middle of a sheet that's wrapped round it. Reading the file, the messages and the layout of both printed forms have example tests, and nothing tests how a browser prints the page.

## What's checked as it runs
The C code isn't proved, and runs in a sandbox. The size of each of its answers, and the order of the surveyed points, are checked on every call.
