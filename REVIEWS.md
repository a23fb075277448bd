# Reviews

## 2027-01-09, after Fill the table

One bug was found.

### Bug: Fill the table can lose a dot, or turn a line into a spot

The ticket says that it must hold that "Filling the table keeps every stroke and dot", and README.md
says so too. Both figures below were drawn by hand in Chromium with Keep drawing on, and also opened
by their links. Neither has a dropped corner while it's small.

**A line becomes a spot.** Draw (290,120) to (300,200), (180,240) to (410,140), and (260,210) to
(560,220), or open `#6.ASIAeAEsAMiAtADwAZoAjIEEANICMADc`. There are three lines of chalk. Press Fill
the table.
- Right: three lines, the first from about (311,128) to (334,317).
- Seen: two lines, a spot at (311,128), a cross at (334,317), and "1 corner dropped". The first
  stroke, now 190 long, has no chalk.
- There's room for it. Moving (334,317) down by 10 and (239,341) up by 36 gives a complete shot with
  all three lines, as `#6.ATcAgAFOAUeAMgGcAlMAr4DvAVUDtgFt` shows.

**A dot goes.** Draw (310,130) to (560,130), tap (480,140), and draw (360,150) to (300,150), or open
`#5.ATYAggIwAIKB4ACMgWgAlgEsAJY`. There are two lines and a spot. Press Fill the table.
- Right: two lines, and a spot at or near (673,270).
- Seen: two lines, no spot, a cross at (673,270), "0 corners moved" and "1 corner dropped".
- There's room for it. Moving (85,235) down by 10 and the dot up by 36 keeps everything, as
  `#5.AFUA9QO2AOuCoQEOgQIBMQAyATE` shows.

The loss is marked, and Undo brings the small figure back. Of 40,000 random figures of 3 to 11
strokes and dots, 530 lost a line or a dot when filled. None of 3,000 jittered copies of a printed
"Ann Miller" did.

### For the owner to decide

- **Undo skips a cleared table.** Press Clear, turn Keep drawing on, draw a stroke, and press Undo to
  try it again. The figure from before Clear comes back, and the next stroke joins that. A test
  expects the skip, but README.md says only that Undo "goes back a figure or a stroke".
- **A corner can be dropped where two small moves would keep it,** without Fill the table too. Draw
  the large strokes of the first figure above, (311,128) to (334,317), (50,412) to (595,175) and
  (239,341) to (950,365). The third turns the first into a spot. SPEC.md speaks of corners that "had
  to" be dropped.
- **A filled curve is coarse, and the page doesn't say so.** A circle of radius 30 fills the table as
  a lopsided figure of seven sides, up to some 50 units inside its scribble, with "Every corner is
  where it was drawn". README.md gives this as a decision.
- **A stroke that's held during Fill the table takes the fill back.** With Keep drawing on, hold a
  stroke and press the button by the keyboard. Letting go gives the small figure with that stroke,
  and Undo gives the large one. README.md gives this as a decision too.
- **A filled figure isn't always full after a reload.** Pick Heart, fill the table and reload, and
  the button is enabled again. README.md gives this as a limit.

### What else was tried, and held

- In Chromium, on the built site: the ticket's cases 1, 2, 3 and 5 and the links of case 7, boxes 1
  and 899 wide and 439 and 440 high, every sample, and filling after a bump or a cut link. Undo and
  Back after a fill, every cut of one link, a stroke let go off the table, and touch at 390 pixels.
- Nine links of 2,000 corners, among them one point, dots, hatching and knots. Each gave a complete
  shot. Opening or filling one took up to 7 seconds on a busy machine. One run of the driving script
  stalled at the fourth link, which then opened in 4 seconds in two further runs.
- The knot of 2,000 corners in filling.tests. The built site opens it in 5.5 seconds on an idle
  machine, and a test build in 13. On a busy one, that test ran past Chromium's 30 seconds for a
  load and failed the gate, so it now runs in the simulated browser. The planner is unchanged.
- In tests that aren't committed: 2,500 filled figures, each of which read back from its link and
  couldn't be filled again. 3,000 figures crowded against the rails and pockets, with ten random
  bumps each. The planner never panicked, and no bounce was off the cloth or inside a cushion.

Sound, and browsers other than Chromium, weren't tried.

## 2027-01-09, a second review

This one looked at timing and input, on the built site in Chromium, with pointer events sent at a
hand's pace and without waiting for the page. It found three more bugs. The one above is still open.

### Bug: a stroke that's drawn while the page is planning loses its shape, with no mark

Press Clear and turn Keep drawing on. Shade five patches, each a zigzag of 40 runs that's 80 wide and
60 high, beginning at (100,100), (250,100) and so on to (700,100). A fifth of a second after the last
one, draw a V through (700,300), (760,480) and (820,300), taking 0.4 seconds.
- Right: a V, or a ring or a cross at (760,480). SPEC.md says that corners that had to move or be
  dropped are shown. README.md allows planning to hold the page, but not to change what's drawn. The
  same V comes out whole if it's begun three seconds later.
- Seen: a level line from (700,300) to (820,300), and "Shot complete". The V's point has no mark, and
  isn't in the scribble or the link, so nothing brings it back. That was so in five runs of five,
  three with a mouse and two with a finger. A circle of radius 60 in place of the V became a dot.
- Chromium passed the page all 24 of the V's positions, though as one coalesced event.

The page was held for about 0.7 seconds. Three such patches, of 100 runs in all, held it for about
half a second, and a like V came out lopsided in four runs of eight, with Keep drawing on or off.
Handwriting is enough on a slow device. After four words like Hello at a quarter of its size, with the
processor slowed four times, the V was a line in three runs of three. There it lost its tip even after
a wait of three seconds, in two runs of two. At full speed it was whole.

### Bug: a cut link that's opened in a background tab shows no warning

Open `#3.AMgBkAH0AGQDI` in a new tab behind the present one, as a Ctrl-click does, and go to that tab
ten seconds later.
- Right: the warning that the figure couldn't be read. README.md says that a link that's been cut
  short gets one, and the ticket about cut links says that it "must show when it's been cut".
- Seen: Hello plays from its start and is called "Shot complete", with no warning. The warning came
  and went while the tab was hidden. A friend would take Hello for the figure that was sent. That was
  so in three runs of three, and the same link in a tab in front does warn.

### Bug: a palm that's canceled between two strokes makes the second replace the first

Press Clear, with Keep drawing off, and draw (250,150) to (250,400). Touch the cloth at (800,450), and
have the system cancel that touch, as it does a palm's. Then draw (450,150) to (450,400), beginning
0.4 seconds after the first stroke ended.
- Right: both posts, as there are without the touch. README.md says that a canceled stroke "is
  forgotten, as a resting palm should be", and that a stroke that begins within a second and a half
  joins the figure.
- Seen: the page jumps from "Lining up" to "Shot complete" with no strike, and the second post starts
  a new figure. Undo gives the first post alone. It's the same with a pen and with a finger.

### For the owner to decide

- **A hand that rests on the cloth shuts out the pen.** Hold a finger at (900,480), draw a stroke with
  a pen, and lift both. The stroke is ignored. With Keep drawing on, the figure also gains a dot where
  the finger was. A test expects that a second finger doesn't join in, but a pen may deserve better.
- **The samples can hardly be seen in a light high-contrast theme.** With forced colors, their buttons
  are near-white lines on white, and have no words. The table itself looks as usual.

### What else was tried, and held

- Sound, through Chromium's own audio, by the notes that were started and not by ear: a whole shot, a
  bumped one, and a replay begun midway.
- Twenty odd addresses, among them bad percent signs, trailing punctuation, a query, 2,001 corners
  and 200,000 characters. Each opened its figure or gave the warning.
- Every notch of the progress slider by the keyboard, a right click in the middle of a stroke, and
  seven windows from 320 to 2,560 pixels wide, none of which the cue made scroll sideways.
- 1,200 random strokes, drags, buttons, links, Backs and Forwards, some in the middle of a stroke.
  The cushions, crosses, beads and call agreed with the address. After some 50 changes in a few
  seconds the address lags by up to half a second, and it always caught up.
- In tests that aren't committed: 12,000 figures on small grids, full of shared and lined-up corners,
  with 90,000 bumps. Each read back from its link and was complete, and no ball went through a
  cushion or a rail. 2,000 lines that were gone over several times kept their turns.

A tap on a button just after a quick swipe on the cloth can be ignored, but Chromium does that on a
bare page too. Touch, the pen and the slow processor were emulated. No other browser was tried.
