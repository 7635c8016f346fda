# Notes

## Open questions
- **How little of a thickened end is too little?** SPEC.md doesn't say. The builder sets `min_butt`, and it's 40 mm if he doesn't. It's measured from the deepest point of the cut.
- **May a tube be assembled before the tube that it ends on,** such as the top tube before the seat tube? The earlier tube would then be the one that's cut, against SPEC.md's rule, so that order is refused.

## Rules that must always hold
1. At a shared joint, the later tube is cut to fit the earlier ones, and never the other way round.
2. A tube that's filed to its template fits: the outline is within my tolerance of the real joint, all the way round.
3. Every template goes once round the tube, and closes exactly on its starting height.
4. No cut leaves too little of a thickened end, and no tube is refused if it could have been cut safely.
5. Two cuts that are the stated distance apart, with their marks in line, give the frame that I entered.
6. If any tube can't be made, I'm told which and why, and I get no templates to cut the others by.
