# Reviews

## 2027-01-07, after `paper` was added
No bug was found.

### What was tried
- **Fit.** A new model, which shares no code with the program or its tests, rebuilt each joint from the printed report. Of 3,000 likely frames, with any order, ovals and paper, 2,256 were accepted. Their widths, marks, base lines and lengths all agreed, and no true cut was more than 0.57 of the tolerance from its outline. For a fifth of them, the page's outlines were compared with the report's, and the cut list with the one for no paper.
- **Mistyped frames.** 12,000 had up to five wild values. None panicked, and the 2,151 that were accepted fit the model. The model doesn't judge refusals, and only a few were checked by hand.
- **Edges.** Square joints, flush rims, tubes as wide as their hosts, stays that overlap or only graze, two tubes that meet the head tube at one point, the flattest oval for its wall, tolerances of 0.005 and 10,000, and a thousandth either side of `min_butt`.
- **Slivers,** which README.md says the survey could miss. Over 1,000 frames, going from a tolerance of 1 to 0.005 changed no refusal and no distance between base lines, and no cut's depth by more than 0.003.
- **Paper.** 36 ways to write it, good and bad. With none or with 0, 200 frames print exactly what they did before the ticket.
- **Files.** One that's empty, cut short, doubled, linked or piped, a byte-order mark, CR LF, a repeated field, the program's own output, and a closed or full output.
- **Size.** A 10 m frame of 500 mm tubes, whose stays overlap for meters, takes 15 s and 890 MB at a tolerance of 0.005 on 2 mm paper. The road frame takes half a second.

### For the owner to decide
1. **Should stock be sawn at its oval end?** In examples/oval_chainstays.json, give the chainstays `"stock": {"length": 430}`. The cut list saws 56.385 off the front, which is the oval end, and nothing off the rear. That's NOTES.md's rule for stock with no butts. But if the stay was bought already oval, it could lose much of its oval, and the template wouldn't fit what's left.
2. **Should a template that's too wide to print be split, or come with a warning?** A down tube with an oval 50 tall and 70 wide, on 0.3 paper, is drawn 194.7 mm wide. Upright A4 has 186 mm between the page's margins. There was no browser to see whether it's clipped or shrunk.

The groove where three tubes meet, which the owner has accepted, is as README.md says. The widest found was 0.7 mm with 0.9 mm walls, and 1.2 mm with 2 mm walls.

### Harmless oddities
- With `min_butt` 0, a cut that goes right through a butt is rightly refused. But the message is "the cut would leave 0.000 of seat_tube's bottom butt, and min_butt is 0.000".
- `"paper": "0.1"`, in quotes, is read as 0.1. `1e-4` is refused as "out of range", though its fault is a fourth decimal place.
