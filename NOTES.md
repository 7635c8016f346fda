# Notes

## Open questions
- **How little of a thickened end is too little?** SPEC.md doesn't say. The builder sets `min_butt`, and it's 40 mm if he doesn't. It's measured from the deepest point of the cut.
- **May a tube be assembled before the tube that it ends on,** such as the top tube before the seat tube? The earlier tube would then be the one that's cut, against SPEC.md's rule, so that order is refused.
- **Should a later tube fill the groove at the edge of an earlier one's cut?** It's cut to the earlier tube's whole round shape, without regard to any metal that was filed from it. So where three tubes meet there can be a small gap, of about 1 mm if the walls are 2 mm thick, whatever the tolerance. Filling it would put a small tooth on the template.
- **Should a template allow for the paper's thickness?** It's as wide as the bare tube's circumference, so 0.1 mm paper stops about 0.3 mm short of closing. The builder could enter a thickness instead.
- **May a tube be wider than the one that it ends on,** such as an oversize top tube, or a seatstay on the side of the seat tube? It may be as wide, but no wider. A seatstay's whole offset counts toward its width, though its splay would let it sit a little farther out, by 0.08 mm on the example. A wider tube would need a rule for how to finish the part that touches nothing.

## Rules that must always hold
1. At a shared joint, the later tube is cut to fit the earlier ones, and never the other way round.
2. A tube that's filed to its template fits: the outline is within my tolerance of the real joint, all the way round.
3. Every template goes once round the tube, and closes exactly on its starting height.
4. No cut leaves too little of a thickened end, and no tube is refused if it could have been cut safely.
5. Two cuts that are the stated distance apart, with their marks in line, give the frame that I entered.
6. If any tube can't be made, I'm told which and why, and I get no templates to cut the others by.

## Other rules
- A tube is refused if any of its rim would pass the end of the tube that it ends on. The touching part of the wall is what counts, so the rest of the wall may overhang. Where a joint is square the whole wall touches, so its outside counts. A rim may be exactly flush with the end.
- The top tube may not meet the head tube below the down tube.
- Tubes may touch only at a joint that they share, and within the half of each that's nearer to it. For that test a tube is solid, and runs to the middle of each joint.
- Stock with two butts is trimmed to make the shorter one as long as it can be. Stock with one is trimmed at its thin end, unless the butt would then run into that end's cut. Stock with none is trimmed at its front, top or left end.
- `min_butt` applies to square cuts too. A butt is thicker on the inside, and has no taper, so enter only its full-thickness length.
- A pointed tip may come out blunt by up to the tolerance or 0.1 mm, whichever is less. The length from tip to tip is then that much shorter.
- Only the first fault in a frame is reported.
- Lengths go up to 10 m, diameters from 1 to 500 mm, and the tolerance down to 0.005 mm, since coordinates are in thousandths. Angles are between 0 and 180 degrees. An unknown field is refused.
