# Reviews

## 2027-01-09, after Fill the table

One bug was found.

### Bug: Fill the table can lose a dot, or turn a line into a spot

The ticket says that it must hold that "Filling the table keeps every stroke and dot", and README.md
says so too. Both figures below were drawn by hand in Chromium with Keep drawing on, and also opened
by their links. Neither has a dropped corner while it's small.

**A line becomes a spot.** Draw (290,120) to (300,200), (180,240) to (410,140), and (260,210) to
(560,220), or open `#6.ASIAeAEsAMiAtADwAZoAjIEEANICMADc`. There are three lines of chalk. Press Fill
the table.
- Right: three lines, the first from about (311,128) to (334,317).
- Seen: two lines, a spot at (311,128), a cross at (334,317), and "1 corner dropped". The first
  stroke, now 190 long, has no chalk.
- There's room for it. Moving (334,317) down by 10 and (239,341) up by 36 gives a complete shot with
  all three lines, as `#6.ATcAgAFOAUeAMgGcAlMAr4DvAVUDtgFt` shows.

**A dot goes.** Draw (310,130) to (560,130), tap (480,140), and draw (360,150) to (300,150), or open
`#5.ATYAggIwAIKB4ACMgWgAlgEsAJY`. There are two lines and a spot. Press Fill the table.
- Right: two lines, and a spot at or near (673,270).
- Seen: two lines, no spot, a cross at (673,270), "0 corners moved" and "1 corner dropped".
- There's room for it. Moving (85,235) down by 10 and the dot up by 36 keeps everything, as
  `#5.AFUA9QO2AOuCoQEOgQIBMQAyATE` shows.

The loss is marked, and Undo brings the small figure back. Of 40,000 random figures of 3 to 11
strokes and dots, 530 lost a line or a dot when filled. None of 3,000 jittered copies of a printed
"Ann Miller" did.

### For the owner to decide

- **Undo skips a cleared table.** Press Clear, turn Keep drawing on, draw a stroke, and press Undo to
  try it again. The figure from before Clear comes back, and the next stroke joins that. A test
  expects the skip, but README.md says only that Undo "goes back a figure or a stroke".
- **A corner can be dropped where two small moves would keep it,** without Fill the table too. Draw
  the large strokes of the first figure above, (311,128) to (334,317), (50,412) to (595,175) and
  (239,341) to (950,365). The third turns the first into a spot. SPEC.md speaks of corners that "had
  to" be dropped.
- **A filled curve is coarse, and the page doesn't say so.** A circle of radius 30 fills the table as
  a lopsided figure of seven sides, up to some 50 units inside its scribble, with "Every corner is
  where it was drawn". README.md gives this as a decision.
- **A stroke that's held during Fill the table takes the fill back.** With Keep drawing on, hold a
  stroke and press the button by the keyboard. Letting go gives the small figure with that stroke,
  and Undo gives the large one. README.md gives this as a decision too.
- **A filled figure isn't always full after a reload.** Pick Heart, fill the table and reload, and
  the button is enabled again. README.md gives this as a limit.

### What else was tried, and held

- In Chromium, on the built site: the ticket's cases 1, 2, 3 and 5 and the links of case 7, boxes 1
  and 899 wide and 439 and 440 high, every sample, and filling after a bump or a cut link. Undo and
  Back after a fill, every cut of one link, a stroke let go off the table, and touch at 390 pixels.
- Nine links of 2,000 corners, among them one point, dots, hatching and knots. Each gave a complete
  shot. Opening or filling one took up to 7 seconds on a busy machine. One run of the driving script
  stalled at the fourth link, which then opened in 4 seconds in two further runs.
- The knot of 2,000 corners in filling.tests. The built site opens it in 5.5 seconds on an idle
  machine, and a test build in 13. On a busy one, that test ran past Chromium's 30 seconds for a
  load and failed the gate, so it now runs in the simulated browser. The planner is unchanged.
- In tests that aren't committed: 2,500 filled figures, each of which read back from its link and
  couldn't be filled again. 3,000 figures crowded against the rails and pockets, with ten random
  bumps each. The planner never panicked, and no bounce was off the cloth or inside a cushion.

Sound, and browsers other than Chromium, weren't tried.
