# Reviews

## 2027-01-07, after `paper` was added
No bug was found.

### What was tried
- **Fit.** A new model, which shares no code with the program or its tests, rebuilt each joint from the printed report. Of 3,000 likely frames, with any order, ovals and paper, 2,256 were accepted. Their widths, marks, base lines and lengths all agreed, and no true cut was more than 0.57 of the tolerance from its outline. For a fifth of them, the page's outlines were compared with the report's, and the cut list with the one for no paper.
- **Mistyped frames.** 12,000 had up to five wild values. None panicked, and the 2,151 that were accepted fit the model. The model doesn't judge refusals, and only a few were checked by hand.
- **Edges.** Square joints, flush rims, tubes as wide as their hosts, stays that overlap or only graze, two tubes that meet the head tube at one point, the flattest oval for its wall, tolerances of 0.005 and 10,000, and a thousandth either side of `min_butt`.
- **Slivers,** which README.md says the survey could miss. Over 1,000 frames, going from a tolerance of 1 to 0.005 changed no refusal and no distance between base lines, and no cut's depth by more than 0.003.
- **Paper.** 36 ways to write it, good and bad. With none or with 0, 200 frames print exactly what they did before the ticket.
- **Files.** One that's empty, cut short, doubled, linked or piped, a byte-order mark, CR LF, a repeated field, the program's own output, and a closed or full output.
- **Size.** A 10 m frame of 500 mm tubes, whose stays overlap for meters, takes 15 s and 890 MB at a tolerance of 0.005 on 2 mm paper. The road frame takes half a second.

### For the owner to decide
1. **Should stock be sawn at its oval end?** In examples/oval_chainstays.json, give the chainstays `"stock": {"length": 430}`. The cut list saws 56.385 off the front, which is the oval end, and nothing off the rear. That's NOTES.md's rule for stock with no butts. But if the stay was bought already oval, it could lose much of its oval, and the template wouldn't fit what's left. *Settled: not if it has no butts and just one oval.*
2. **Should a template that's too wide to print be split, or come with a warning?** A down tube with an oval 50 tall and 70 wide, on 0.3 paper, is drawn 194.7 mm wide. Upright A4 has 186 mm between the page's margins. There was no browser to see whether it's clipped or shrunk. *Settled: the page warns of it.*

The groove where three tubes meet, which the owner has accepted, is as README.md says. The widest found was 0.7 mm with 0.9 mm walls, and 1.2 mm with 2 mm walls.

### Harmless oddities
- With `min_butt` 0, a cut that goes right through a butt is rightly refused. But the message is "the cut would leave 0.000 of seat_tube's bottom butt, and min_butt is 0.000".
- `"paper": "0.1"`, in quotes, is read as 0.1. `1e-4` is refused as "out of range", though its fault is a fourth decimal place.

## 2027-01-07, again, where that review didn't look
No bug was found.

### What was tried
- **Refusals.** A new model, which shares no code with the program or its tests, judged widths, overhangs, collisions, crossed tubes and the seat tube's oval half, to 0.002 mm. In each of 2,500 frames, one dimension was moved to the very thousandth where the frame is first refused. All 5,987 refusals named a real fault, and nothing panicked. Of 5,000 accepted frames, the model doubted 9, whose stays are too close for it to tell. It agrees on those once the chainstays are 0.001 mm thicker or thinner.
- **Stock.** 4,000 stocks, on any tube, with up to two butts, and many within a thousandth of the tube's length or of `min_butt`. Going by the printed lengths, the 2,594 trims were safe, and the 1,406 refusals were right and named the right tube.
- **Shared joints.** In 1,000 frames, half of them with a head tube of 70 to 110 mm, each `mitered to` names just the tubes that the cut touches. Swapping left and right in the order mirrors the cut list's lengths. Two of the frames have the slits in question 1.
- **Input.** About 65 odd values, mostly for an angle, `min_butt`, `stock`, `rear` and `order`: null, the wrong type, NaN, numbers that would overflow, deep nesting and an order of 1.8 million tubes. Also UTF-16, a folder, two files, a name that isn't UTF-8, wrong options, and running through a link.

The page still hasn't been seen or printed, since there was no browser.

### For the owner to decide
1. **Should a cut that leaves an open slit be refused, or come with a warning?** In examples/road.json, put `top_tube` before `down_tube`, and make it 25.4 in diameter. Make the shell and the head tube 46 in diameter, and the head tube 80 long. Give the down tube `{"diameter": 44.5, "wall": 0.8}`, 55 above the head tube's bottom. Its front template steps by 4.565 at `around` 14.098. Beside the step, the wall stands in open air between the head tube and the top tube, and it's filed away with the notch. That leaves a slit on each side, about 1 mm wide and up to 4.5 mm long, even at a tolerance of 0.005. The outline is right for a tube that slides into its joint, but README.md warns only of the groove. It was seen only where a much larger tube comes second, and the two center lines meet the head tube within 3 mm of each other. With the down tube first, this frame has no slit. *Settled: it's accepted, and README.md warns of it.*
2. **Does NOTES.md's 0.1 mm limit on a blunt tip apply to the template, or just to the cut list?** Give examples/road.json a `tolerance` of 1. The cut list puts the left seatstay's tip 18.047 above its base line, but its template rises only to 17.723. So the filed stay is 0.324 shorter than its `length, tip to tip`. That's within the tolerance, and no tip was seen to lose more than half of it. If that's fine, the note should say that the limit is the cut list's. *Settled: it's just the cut list's.*

### Harmless oddities
- An order that repeats a tube or leaves one out exits with 1, though README.md gives 2 for wrong input. The tests expect 1.
- tmp/main won't start if it's copied without the folder tmp/main.foreign. It says so clearly, but README.md doesn't mention it.
