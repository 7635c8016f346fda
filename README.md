# Miter
Miter is a command for people who build bicycle frames from metal tubes. Before a frame is brazed, each tube has to be sawn to length, and filed until it fits snugly against its neighbors. You give the command the frame's dimensions. It tells you how long to cut each tube, and draws paper templates that you wrap round the tube and file to. It also handles the crowded joints where one tube meets two others.

This page uses a few words of the trade:
- A *miter* is the curved cut at the end of a tube, which lets it sit against the side of another.
- A *host* is the tube that a mitered end stands on. For example, the head tube is the host of the top tube's front end. An end that has no host is cut square.
- *Stock* is a tube as you bought it, before it's sawn to length.
- A *butt* is a stretch at the end of the stock where the wall is thicker, to strengthen the joint. The command refuses a cut that would leave too little of one.

## From dimensions to a filed tube
**1. Build the command.** You need Stet and a C compiler, since the joints are traced with the GNU C library's `atan2`, `hypot` and `sqrt`.

    stet build

That writes tmp/main. If you copy it somewhere else, the copy needs the folder tmp/main.foreign beside it.

**2. Describe your frame.** Copy [examples/road.json](examples/road.json), and put in your own dimensions, tubes and order of assembly. Add `paper`, which is the thickness of the sheet that you'll print on. [Describing a frame](#describing-a-frame) explains each field. The steps below use the example as it is.

**3. Get the report.** Name the frame's file, or send the frame to standard input. These two commands print the same report.

    tmp/main examples/road.json
    tmp/main < examples/road.json

The report begins with a *cut list*, in millimeters. This is its entry for the seat tube.

    seat_tube, 28.6 diameter
      length, tip to tip      525.153
      between base lines      520.000
      between cuts, rear      525.153
      between cuts, left      520.000
      between cuts, front     525.153
      between cuts, right     520.000
      bottom end              mitered to shell
      top end                 square
      saw off stock, bottom   0.000
      butt remaining, bottom  114.847
      saw off stock, top      109.847

- The finished tube is 525.153 long overall. Its bottom is mitered to fit the bottom bracket shell, and its top is square.
- A *base line* is a ring round the tube, through the deepest point of a cut. A square end is its own base line. This tube's two base lines are 520 apart.
- Four *marks* name the sides of the tube as the rider sees them. Each `between cuts` row gives the finished length along one of them.
- The last three rows say how much to saw off each end of the stock to reach the tips, and how much butt will be left beyond the miter. They appear only if you describe the tube's `stock`.

After the cut list come the coordinates of each template. The seat tube's begin like this.

    TEMPLATE for seat_tube, bottom end
        around    height  mark
         0.000     5.153  rear
         1.239     5.108
         2.468     4.976

Each row is a point on the outline of the cut. `around` is measured rightward along the flat sheet, from the *seam*, where its two edges will meet. `height` is measured from the base line toward the end of the tube. So this template's seam is at the rear of the tube, where the metal reaches 5.153 past the base line.

**4. Print the templates.** This command writes a page that has the cut list, and every template at full size.

    tmp/main --html examples/road.json > tmp/road.html

Open the page in a browser and print it at 100%. Nothing tests how a browser prints the page, so check that the bar at its top comes out 100 mm long.

**5. Saw the stock.** For this seat tube, saw 109.847 off the top and nothing off the bottom.

**6. File the miter.** Cut the template out and wrap it printed side out, with the curve toward the end of the tube. Set its dashed base line at the stated distance from the other base line, which here is 520 from the top end. If a tube has two templates, line up the marks of the same name. Then file to the curve, straight through the wall. The cut allows for the wall, so it needs no bevel. You can check your work against the four `between cuts` lengths.

If any tube can't be made, the command says which and why, and prints no templates. It exits with 1 if the frame can't be made, 2 if the input is wrong, and 3 if the output was lost. An order that repeats a tube, leaves one out or names one that the frame doesn't have is wrong input. An order whose only fault is a tube that comes before its host can't be made.

## Before you cut
**A crowded joint can have a small groove.** A later tube is cut to fit an earlier one's unfiled shape. So where three tubes meet, a groove can be left at the edge of the earlier cut, whatever the tolerance. It's about 1 mm if the walls are 2 mm thick.

**A crowded joint can have an open slit.** If a much larger tube comes second, and the two meet their host at nearly one point, its cut can leave a slit on each side, about 1 mm wide and a few long. The command doesn't warn of that, so put the larger tube first.

**An oval end can be sawn** if the stock has two ovals, or if it has any butt, since the butts come first. If you bought such a tube already oval, check what the cut list takes off that end before you saw it. Stock with no butts and just one oval is sawn only at its other end. An empty list counts as no butts, and an oval with equal sizes counts as an oval.

**A template that's more than 182 mm wide won't fit upright A4.** The page warns of each one before the first tube, in the order of the templates, and still draws it whole. Print it sideways or on a larger sheet, at full size. The text report has no such warning.

## Describing a frame
A frame is written in JSON. Lengths are in millimeters, with up to three decimal places, and are measured along center lines. Tubes are straight, and round unless an end has an oval, as in [examples/oval_chainstays.json](examples/oval_chainstays.json).

| Field | Meaning |
|-|-|
| `tolerance` | How far a template's outline may be from the true cut |
| `paper` | The thickness of the sheet that you print on, from 0 to 2. It's 0 if left out, which sizes the templates for the bare tube. It changes nothing in the cut list |
| `min_butt` | How much of a thickened end must be left beyond the deepest point of its cut. It's 40 if left out |
| `order` | Every tube once, in the order of assembly. A tube comes after those that it ends on |
| `stack`, `reach` | How far the top of the head tube is above and ahead of the bottom bracket's center |
| `shell` | The bottom bracket shell's `width` |
| `head_tube`, `seat_tube` | Its `length`, and its `angle` in degrees from level. The seat tube's length is from the bottom bracket's center to its top |
| `down_tube`, `top_tube` | Where it meets each upright: `above_head_tube_bottom`, `below_head_tube_top` and `below_seat_tube_top` |
| `rear` | Optional. `axle_distance` is from the bottom bracket to the axle, seen from the side. `drop` is how far the axle is above the bottom bracket. `spacing` is how far apart the left and right stays' center lines are at the axle |
| `rear.chainstays`, `rear.seatstays` | Each stay aims at the axle from `offset` beside the frame's middle, and stops `dropout` short of it. The seatstays start `below_seat_tube_top` |
| `tubing` | Each tube's outside `diameter` and its `wall`, and optionally its `stock` and `ovals` |
| `stock` | The `length` as bought, and its `butts`. Each has a `length`, a `wall`, and the end that it's `at`: `bottom` or `top` for the uprights and seatstays, `left` or `right` for the shell, and otherwise `rear` or `front` |
| `ovals` | Up to one for each mitered end. Each has the end that it's `at`, as a butt does, and the size of its outside: `wide` between its left and right marks, and `tall` between the other two. It holds for the nearer half of the tube. The sizes may be equal, for a tapered stay. The wall at that end must be thinner than the smaller size squared, over twice the larger |

On an oval end, set the template's marks on the oval's axes, and file square to the surface.

A template is as wide as the tube's circumference or its oval's perimeter, plus π times `paper`, so that its edges meet. On an oval, most of the extra goes where the sheet bends most. If `paper` is above 0, the report and the page both give it.

## What's proved
Stet's prover has shown that these rules hold for any frame, with or without ovals, and on any paper. They're about the figures that the command works out, and they don't rule out a crash.

- **The order.** An order is accepted if it has each tube once, after the tubes that it ends on. Any other is refused, for a true reason, and a mistyping is reported ahead of a tube that comes before its host. Every tube in the order is worked out.
- **Who fits whom.** Each end is cut to fit the earlier tubes of its joint, and no others. Of two tubes that end on the same one, just one gives way.
- **Closing.** Every template closes exactly on its starting height.
- **The outline.** A cut is first measured at many points, which are called its *survey*. On the flat sheet, each of those points is within half your tolerance of the template's outline, and all of the outline is that near the path through them. The cut's depth is the height of the highest point.
- **The butts.** Going by the stock, the length and the depths of cut that were found for a tube, the tube lies within its stock, every butt has at least `min_butt` left, and no butt reaches the cut at the other end. By the same figures, `saw off stock` and `butt remaining` are right, no other safe way to saw the stock would leave the shorter butt longer, and stock is refused only if there's no safe way to saw it.
- **Ovals.** Stock with no butts and just one oval has nothing sawn off that end. An oval is accepted only at a mitered end, and only if the wall that was found for that end is thinner than the oval's tightest radius.
- **Wide templates.** The check of a template gives a warning just if its last `around` is more than 182.
- **All or nothing.** Nothing is printed to cut by unless every tube was worked out.
- **Exit codes.** The command exits with 2 if it refuses what's in the file, which includes any order that doesn't have just the frame's tubes, once each. It exits with 1 if it finds that any other frame can't be made. Otherwise it exits with 0 if all the output was written, and with 3 if it wasn't.

## What's only tested
Nothing in this list is proved. Much of it is compared with a separate model of solid rods, in src/model.tests and src/faults.tests, on generated frames, ovals, orders, stock, paper and mistyped dimensions.

- **Reading your file.** Examples test that it's read rightly, that a good oval is accepted, and what each message says.
- **The geometry.** The model checks which tube ends on which, where each tube lies, and the shapes of the tubes and their cuts. Some joints are also worked out by hand.
- **The fit.** The model checks that the survey follows the true cut, so that the wrapped template and the cut are each within your whole tolerance of the other. It tries a few hundred places on each, and like the survey it could miss a sliver where two tubes only graze.
- **The figures that the proofs start from.** The model checks that the right stock and length are found for each tube, and the right wall and depth of cut for each end. It also checks every figure in the cut list.
- **Widths and marks.** The model checks each template's width, with the allowance for `paper`, and the places of its marks. The distance round an oval is also compared with known perimeters, and with a walk along its outline or along the middle of a sheet that's wrapped round it.
- **Refusals for the geometry.** The model checks that a refused frame really has the fault that's named, such as tubes that collide, and that an accepted frame has none. Collisions, overhangs, widths, `min_butt` and the seat tube's oval half are also tried on both sides of a limit.
- **Paper.** The cut list and the refusals are compared with and without `paper`, on generated frames and on both sides of those limits.
- **The report and the page.** Examples test their layout, and that they show the figures rightly. To test that the page checks every template and shows each warning, its warnings are compared with the widths in the report, on generated frames, and are tried on both sides of 182.

## What's checked as it runs
The C code isn't proved, and runs in a sandbox. The size of each of its answers is checked on every call. Every run also checks the order of the surveyed points, so that each template runs from one edge to the other and never turns back.
