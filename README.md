# Signed With One Shot

Draw a figure on a pool table, and the page sets out little cushions so that one ball traces it in
chalk. It's a web page of HTML and SVG, written in Stet. Stet's pages are experimental, and this
one has only been tried in Chromium.

    stet run --watch       # serves it at http://127.0.0.1:8080, and needs Node 22.15 or later
    stet test              # runs the tests, many of them in Chromium
    stet test --scripts    # also checks the built site's pixels and timing, with Python 3.10 or later
    stet prove             # proves the claims
    stet release           # writes the site to site/dist

## Using it

- **Draw** on the cloth with a mouse, a pen or a finger, or pick a figure from the panel. Let go,
  and the ball is struck a second and a half later. A stroke that begins before then joins the
  figure, with the chalk lifted. One that begins later starts a new one.
- **Keep drawing** lets you take your time. While it's on, every press on the cloth adds a stroke,
  even on a cushion, and only the panel can bump. A sample or a link turns it off.
- **Fill the table** enlarges a small figure without its being drawn again, and sets out its cushions
  afresh. It's disabled if the scribble is already 900 wide or 440 high, or is a single point. It
  leaves Keep drawing as it was, and with that off, the next stroke starts a new figure. If the
  chalk would lose a line or a dot, it says so and changes nothing.
- **Bump** a cushion by tapping or dragging it, or with the list and the sliders in the panel.
  **Restore** puts it back and replays the shot. Bumping a second cushion restores the first. A new
  figure starts with nothing bumped, even if a tap or a drag is still being held.
- **The call** comes when the ball stops: "Shot complete" in green, "Complete, but crooked" in yellow
  if a bump bent the line but spoiled no contact, or "Not complete" in pink.
- **Read the table.** A blue ring is where a corner was drawn before it had to move, and a pink
  cross is a corner that was dropped. Orange cushions were shifted, and violet ones shortened. The
  beads under the table are what the ball has touched, in order. A cushion with a black triangle
  wipes the ball, one with a blue square chalks it, and one with a lime diamond dabs a spot. A dotted
  track is where the ball rolled clean.
- **Copy link** gives an address that holds the figure, without any bump. A reload keeps it too,
  though an empty table comes back with the page's own signature. A link that's been cut short gets
  that signature, and a warning that stays for six seconds from when its tab is first seen.
- **Undo** goes back a figure or a stroke, up to 50 times, and undoes **Clear** and **Fill the table**
  too. It skips a cleared table, so undoing the first stroke after Clear brings back the figure from
  before. **Redo** takes back each Undo in turn, until anything else changes the figure.
- **Chalk only** hides the cushions, the marks and the track, and **Sound** plays a note for each
  contact as the ball rolls. Stray contacts in the same frame share one knock.

## Its rules

The rules are in site/src/rules, which has no vars or views. The proofs cover that code, for calls
that return, and don't show that planning ends or never panics. They stop in three other places:
- **At the geometry.** They take a distance or an angle as the code works it out. That those are
  right is only tested, against slow models in collision.tests, segment.tests and route.tests.
- **At the choice of corners to move or drop.** What's proved of reducing a stroke, adding one and
  enlarging a figure is about the corners as they were drawn or enlarged. The planner then sets out
  the whole figure afresh, and may move or drop any of them, even one that it kept before. The page
  marks a dropped corner, but after a new stroke the chalk may lose a dot, or have a spot in place of
  a line. Nothing proves that a corner had to go, and sometimes it didn't have to (see Limits).
- **At the page.** That it passes the rules the right things, and draws their answers, is only
  tested. The page tests read the chalk, the cushions and the marks back, and test/paint.py checks
  that one of each, a spot and each badge are really painted in their colors.

**The chalk line comes from the ball's actual bounces.** The code that rolls the ball is given the
cushions, the ball and how hard it's hit, and never sees the drawing.
- Proved: each contact follows from the one before it, with no nearer cushion, rail or pocket passed
  over, and is named for the thing that was met. None is out of the ball's range or comes after a
  pocket, and none is left off the end unless the ball drops or gets wedged. Every pocket reaches
  inside the rails.
- Proved: at any moment, the ball's path is its start, then just the contacts that it has made so
  far, in order, and then the place where it is.
- Only tested: how far ahead a cushion, a rail or a pocket is, and the angle at which the ball
  leaves. That there are six pockets, and where. That the cushions on the page are the ones that
  the ball met: a shot keeps its cushions, and the page draws those.

**With nothing bumped, a run has chalk exactly when both its ends are from the same stroke.** The
cushion at a stroke's last remaining corner wipes the ball, and the one at its first chalks it. A
stroke with only one is a dot, whose cushion dabs a spot and sends the ball on clean. A dot at either
end of the route is a spot where the ball starts, or comes to rest on the cloth.
- Proved: that rule for every run of every plan, whichever corners were dropped. Each corner of a
  plan is from the stroke that it was drawn in.
- Only tested: that with nothing bumped the spots are just the dots, and that a badge names its
  cushion's job.

**Chalk and spots lie only where the ball really went, and the chalk goes on or off only where it
hits a cushion.** A cushion does its job whenever it's hit, in turn or not.
- Proved: at any moment and after any bump, each run of the ball's path is chalked or clean as the
  cushions that it has hit say, and a rail or a pocket changes nothing. The lines of one kind have
  just the runs of that kind. Every spot is on the path: one for each dab so far, and one for a dot
  at either end. The last waits until the ball stops, and a pocketed ball leaves none there.
- Only tested: that the page draws the chalked lines as chalk and the others as track, and keeps them
  up with the ball and the slider.

**A shot is complete only if it hits every cushion in the planned order, with no extra contacts.**
- Proved: the judge says "complete" exactly then, so never after a rail, a pocket or a second touch.
  Otherwise it names the first thing that went wrong.
- Checked for every figure: the planner rolls the ball, and panics unless the shot is complete. It's
  proved that no plan skips that check, and that only a figure of under two corners is refused.
- Only tested: that the check never fails, that the ball is never inside a cushion, that the call and
  the beads agree with the chalk, and that nothing is called until the ball stops.

**The page says "Shot complete" only when the ball follows the planned line, to within 8 units.** A
complete shot is crooked if a bounce, or the place where the ball stops, is further than that from
where it would be with nothing bumped, chalk or no chalk. The limit allows a millionth of a unit for
rounding.
- Proved: a complete shot is called crooked exactly when its path doesn't follow the planned route,
  point for point, to within that limit. A shot with nothing bumped is never crooked, and being
  crooked doesn't change whether a shot is complete.
- Only tested: that the route is the unbumped shot to within that millionth, since the planner checks
  only to 0.01. That the page's words match the call, and keep up with a drag or a slider.

**Corners that had to move or be dropped are shown.**
- Proved: a plan accounts for every corner of the figure. It calls a corner kept only if the route
  has it exactly where it was drawn, and dropped only if the route leaves it out. The ball starts
  along the route's first run, and is given the route's length to roll.
- Checked for every figure: the planner panics unless the ball's path has the route's points and
  no others, each to within 0.01 units. It's proved that no plan skips that check, so every kept
  corner is on that path until something is bumped.
- Only tested: every mark and the counts, on figures of up to some 1,800 corners. How far a corner
  moves, that it couldn't be put back with the others left where they are, that there are at most
  100 cushions, and that dots and the ends of strokes are dropped last. That saving a line or a dot
  drops no other corner, and changes no figure that lost neither.

**A cushion that would block the route is shortened or shifted.** Each starts as a stub, 8 long.
- Proved: a cushion keeps its stub's place and angle, and is at most 40 long. If it grows at all,
  its ends are inside the rails and out of the pockets, and it's clear of the other cushions and of
  every run but its own two.
- Only tested: that a stub has that room too, and that a cushion is only shifted or shortened when
  something is in its way.

**One cushion can be bumped, and restored.**
- Proved: the ball is rolled with the bumped cushion in its new place, and nothing else changed.
  With the bump gone, the shot is the very one that was planned, and so is complete.
- Only tested: where that new place is, that it's clear of the ball, and that a bump is always of a
  cushion that's on the table.

**Every point of the scribble is within 8 units of its run,** on a cloth of 1000 by 540, whether or
not the table has been filled.
- Proved, of every drawing: the corners are points of the scribble, in the order drawn, and include
  both ends of each stroke. Each point between two corners is within 8 units of the run that joins
  them.
- Proved: a stroke keeps every point that it's given, rounded and brought onto the cloth, unless
  that's under 4 units from the last or there are already 2,000.
- Only tested: that reducing leaves no corner that a run could do without, and that a line that's
  gone over several times keeps its turns.

**What's drawn doesn't depend on how busy the page is.** The page reads every move that it missed,
and counts the second and a half by when the hand let go and pressed. Planning uses up that time.
- Only tested: test/busy.py draws with a mouse, a pen and a finger while the page is held up.

**A touch that the system cancels leaves the figure and the strike alone.** It neither shortens nor
lengthens the time in which a stroke joins. The cue waits while such a touch is down, and then
strikes. A stroke that began under it counts in full, if the touch is canceled before the stroke ends.
- Only tested, with a palm before, across and after the strike and the next stroke.

**A new stroke leaves the earlier corners as they were, unless they now have to move or be dropped.**
It's reduced by itself. If it begins within 8 units of where the last one ended, it continues that
one, and if it never gets more than 8 units from where it began, it's a dot.
- Proved: the earlier corners, as drawn, and their strokes don't change, even a link's. The new stroke
  continues the last one exactly when it began that near. Otherwise it's a dot or is reduced alone,
  as long as it fits in the figure's 2,000 points. A figure never has more points or corners.
- Only tested: which corners a continuing stroke adds, and where a stroke is cut off when the chalk
  runs out. That a press joins the figure just when it should, with Keep drawing on or off.

**Filling the table keeps every stroke and dot, apart and in order, and the figure's proportions.**
The smallest upright box around the scribble is centered on (500,270), and enlarged equally both ways
until it's 900 wide or 440 high. The corners and the scribble go with it, each point to the nearest
whole unit, with halves rounded up. Where the scribble is now more than 8 units from a run, that
stretch of it is reduced by itself, and so gains corners. Filling never shrinks a figure, and Undo
gives back the small one exactly as it was.
- Proved: every point of the scribble goes to just that place, and stays in its own stroke and in
  order. None is added or lost. Each corner is still a corner, and no run gains one unless the
  scribble strays from it. Across the table and down it, every gap grows by the same factor, to
  within a unit, and none gets smaller. No corner is put under 50 units from a rail.
- Proved: a figure can be enlarged unless its box is already that large, is a single point or is
  empty, and then it can't.
- Only tested: that points are whole numbers on the cloth, which those proofs take them for. That the
  button is disabled just when a figure can't be enlarged, that it's one step for Undo and Redo, and
  that Undo gives back the small figure with its scribble and its address.

**Filling the table never loses a line or a dot that the chalk showed** with nothing bumped. The
large figure is planned first, and is refused if it would lose one.
- Proved: a stroke that has two or more corners left in the small figure's plan has at least two in
  the large one's, and a stroke that has one left has at least one. A figure that can be enlarged is
  refused for no other reason.
- Only tested: that the ball then leaves as many lines and spots. That a refusal leaves the table,
  its address, Undo and Redo alone.

**A link that the page writes opens with all its strokes and dots, or not at all.** It begins with
how many corners it has, as in `#3.AMgBkAH0AGQDIAGQ`. An older link has no count. It still opens, as
one stroke, and the address bar then shows it with a count.
- Proved: however much is cut from the end of a link, what's left isn't read as a figure. If a whole
  link opens, it has as many corners as the figure, divided into the same strokes and dots.
- Only tested: that a whole link does open, with each corner exactly in its place. That the address
  and Copy link both give such a link, and that the page warns of one that it can't read, even
  in a tab that was opened behind another.

**Undo and then Redo gives back the very drawing,** with its strokes, cushions, marks and address,
and with nothing bumped. If the page's own signature stood in for a missing or unreadable link, it
comes back with a link of its own.
- Only tested, against a plain list of the tables that have been seen.

## What the brief left open

- The corners of a figure are those that the reduction leaves. The wobbles that it smooths away
  aren't marked as dropped, but the scribble shows faintly under the chalk.
- A cushion that's in the way slides along its own face, and then gets shorter. If even a stub has
  no room, a corner moves by up to 36 units, and failing that one is dropped. Corners also move in
  to 30 units from the rails.
- There are at most 100 cushions. Past that, the slightest corners are dropped, and marked. Dots and
  the ends of strokes go last, and also outlast other corners that they clash with. A figure of one
  stroke is the exception, since its shot has to stay as it was before there were strokes.
- If a stroke has still lost its line or its dot, the planner tries moving a dropped corner and one
  other together. A figure that loses neither is planned without that, as it always was.
- A stroke that continues the last one sets off from that one's last corner, as it was drawn. So a
  tap within 8 units of that corner adds nothing, and a line can go on from a dot.
- After a bump, the last dot's spot is wherever the ball stops. The amber dashes show the whole
  planned route, with the runs that have no chalk.
- If the table is filled while a stroke is still held, the stroke joins the figure that was there at
  the press, as it does after Clear or Undo. Undo then gives the large one.
- Any link that's opened turns Keep drawing off, even one that can't be read.
- A figure's strokes have at most 2,000 points in all, and the page says when the chalk has run out.
- The ball is hit just hard enough to finish the figure, and has no spin. One that's wedged stops
  after 200 contacts more than there are cushions.
- A bumped cushion slides by up to 60 units and turns by up to 20 degrees. If that would put it on the
  waiting ball, it's moved just clear.

## Limits

- A cut in an older link, which has no count, can't always be seen. If it falls between two corners,
  the link opens as a shorter figure, with no warning.
- A reload keeps only the figure on the table. Its scribble, any bump, and what could be undone or
  redone are lost. Its corners may have a smaller box than the scribble had, so a figure that filled
  the table can sometimes be enlarged a little more after a reload, or from its link.
- A stroke that the system cancels is forgotten, as a resting palm should be. So is a first stroke
  that stays within 20 pixels, so a figure can't be begun with a tap.
- A finger that rests on the cloth shuts out a pen, or any other pointer. A stroke that's made and
  finished meanwhile is ignored, even if the finger is canceled afterward.
- A bumped cushion may overlap another, or overhang a rail or a pocket. The ball bounces properly off
  what's drawn.
- The search for room for a line or a dot isn't perfect. It moves two corners at a time, gives up
  after a fixed amount of work, and skips a figure that has all 100 cushions or over 30 dropped
  corners. So a crowded figure can lose one that there was room for, and **Fill the table** refuses
  a figure whose chalk would lose a line or a dot in that way, or in any other.
- In a tight knot, a badge may overlap another cushion.
- Planning may hold the page for a few seconds on the densest figures. A dense scrawl took up to a
  second, and a link packed with 2,000 corners two to seven. Each new stroke plans the whole figure.
- A stroke that's drawn meanwhile shows once the page is free. It keeps its shape only if the browser
  lists the moves that the page missed, which takes https or localhost.
- The samples are faint in a light high-contrast theme.
- Drawing needs a pointer. The keyboard can pick a sample, and do everything else.

## The code

| In site/src | |
|-|-|
| rules/scribble, reduction, strokes, drawing | From a hand's points to a figure's corners |
| rules/enlargement | Where each point goes when the table is filled |
| rules/route, routing, cushion, fitting, plan | From corners to cushions |
| rules/layout | A drawing with its plan, and whether it may fill the table |
| rules/collision, shot, verdict, outcome, bump | The ball, the judge, the call and the bump |
| rules/jobs, trail | Which cushions wipe, chalk and dab, and what the ball leaves |
| rules/link | A figure as the text of a link |
| game, hand, playback, sharing, sound | The page's state |
| views/ | The table and the panel, each with its own styles |

It uses Stet's look, icons, toasts and extra/undo. It leaves out extra/zoomable, since a drag on the
table has to draw and not pan, and widgets/shortcuts and tooltips, since every command is a labeled
control that's always on the page.
