# Notes

## Open questions
None.

## Rules that must always hold
1. At a shared joint, the later tube is cut to fit the earlier ones, and never the other way round.
2. A tube that's filed to its template fits: the outline is within my tolerance of the real joint, all the way round. That goes for an oval end, and for any tube that's cut to fit one.
3. Every template goes exactly once round the tube or its oval, on the paper that I named, and closes exactly on its starting height. The paper never changes the cut list, or which frames can be made. With no `paper`, or with 0, the templates are for the bare tube, and nothing that's printed mentions paper.
4. No cut, round or oval, leaves too little of a thickened end, and no tube is refused if it could have been cut safely.
5. Two cuts that are the stated distance apart, with their marks in line, give the frame that I entered.
6. If any tube can't be made, I'm told which and why, and I get no templates to cut the others by.
7. Stock with no butts and just one oval end never has anything sawn off that end.
8. The page warns of every template that's more than 182 wide, and of no other.

## Other rules
- A tube's two halves meet midway along its center line, which runs to the middle of each joint. Widths, overhangs and collisions go by each half's own shape.
- An end may be as wide as its host, but no wider. An oval's width is its true breadth across the host: `tall` on the shell, `wide` where the top or down tube meets an upright, and between the two for a splayed seatstay. A seatstay's whole offset counts toward its width.
- A host has to be round where it's met. If the seat tube's bottom has an oval, a top tube or seatstay is refused if any of its rim is level with that half, or if the oval stands in its way. That holds even if the oval is a circle, since the tube's size partway along a taper isn't known.
- A tube is refused if any of its rim would pass the end of the tube that it ends on. The touching part of the wall is what counts, so the rest of the wall may overhang. Where a joint is square the whole wall touches, so its outside counts. A rim may be exactly flush with the end.
- The top tube may not meet the head tube below the down tube.
- Tubes may touch only at a joint that they share, and within the half of each that's nearer to it. For that test a tube is solid, and runs to the middle of each joint. A tall oval at a slanted joint can have its tip beyond that, and then runs on to its tip. The step where a tube changes shape is part of both halves, so no cut may reach it.
- Stock with two butts is trimmed to make the shorter one as long as it can be. Stock with one is trimmed at its thin end, unless the butt would then run into that end's cut. Stock with none is trimmed at its front, top or left end, unless that's its only oval end.
- `min_butt` applies to square cuts too. A butt is thicker on the inside, and has no taper, so enter only its full-thickness length.
- The tolerance is measured on the tube, with the template wrapped round it.
- In the cut list, a pointed tip may come out blunt by up to the tolerance or 0.1 mm, whichever is less. The length from tip to tip is then that much shorter. A template's tip need only be within the tolerance, like the rest of its outline.
- Only the first fault in a frame is reported. If both of a tube's butts are too short, that's the rear, bottom or right one, even if the cut goes past the other.
- A refusal for too little butt says how much the cut would leave, or how far it would go past if its deepest point is beyond the butt. Both figures are for stock that's trimmed as above.
- Lengths go up to 10 m, diameters and an oval's sizes from 1 to 500 mm, and the tolerance down to 0.005 mm, since coordinates are in thousandths. Angles are between 0 and 180 degrees. An unknown field is refused.
