# Signed With One Shot

Draw a star or a signature on a pool table, and the page sets out little cushions so that one ball
traces it in chalk. Then bump a cushion to see the drawing go wrong, and restore it for the replay.
It's a web page of HTML and SVG, written in Stet. Stet's pages are experimental, and this one has
only been tried in Chromium.

## Try it

You need Stet, and Node 22.15 or later. Start the page from this folder:

    stet run

1. Open <http://127.0.0.1:8080/#3.AMgBkAH0AGQDIAGQ>, which is a peak with one cushion at its top.
   The page says "Lining up", then "Rolling" as the ball draws the peak, and then:
   > **Shot complete.** The ball hit its one cushion, and nothing else.
2. Tap the cushion to knock it askew. The shot plays again, and this time the page says:
   > **Complete, but crooked.** The ball hit its one cushion, and nothing else.
   > The bump bent the line.
3. Press **Restore**. The ball traces the peak again, and the page says:
   > **Shot complete.** The ball hit its one cushion, and nothing else.

To trace a figure of your own, drag across the cloth and let go.

## Using it

Distances are in units of the cloth, which is 1000 wide and 540 high.

**Draw** on the cloth with a mouse, a pen or a finger, or pick a sample from the panel. The ball is
struck a second and a half after you let go, and planning the cushions uses up that time. A stroke
that begins before then joins the figure, and one that begins later starts a new one.
- The chalk is lifted between strokes, unless one begins within 8 units of the last one's end, as
  that was drawn. Then it continues from there, even if that was a dot.
- A stroke that never gets more than 8 units from where it began is a dot. A tap within 8 units of
  the last stroke's end adds nothing.
- A stroke joins the figure as it was at the press, even if Clear, Undo or Fill the table comes in
  between. After such a fill, Undo gives the large figure.

**Keep drawing** lets you take your time. While it's on, every press on the cloth adds a stroke,
even on a cushion, and only the panel can bump. A sample turns it off, and so does any link, even
one that can't be read.

**Bump** a cushion by tapping or dragging it, or with the list and the sliders in the panel. It
slides by up to 60 units and turns by up to 20 degrees. If that would put it on the waiting ball,
it's moved just clear. After any bump, amber dashes show the whole planned route, chalked or not.
**Restore** puts the cushion back and replays the shot, and bumping a second one restores the first.
A new figure starts with nothing bumped, even if a tap or a drag is still held.

**The call** comes when the ball stops, and the beads under the table list what it has touched.
- "Shot complete", in green, means that the ball hit every cushion in the planned order, touched
  nothing else, and followed the planned line to within 8 units.
- "Complete, but crooked", in yellow, means that a bump spoiled no contact, but put a bounce or the
  place where the ball stops further off than that, chalk or no chalk.
- "Not complete", in pink, is the call for any other shot.

**The table shows what had to change** to make the figure fit.
- Your scribble shows faintly under the chalk. It's reduced to straight runs between corners, and
  the wobbles that this smooths away aren't marked.
- A cushion that's in the way slides along its own face, and then gets shorter. Shifted ones are
  orange, and shortened ones violet. If even a stub 8 long has no room, a corner moves by up to 36
  units, and failing that one is dropped. Corners also move in to 30 units from the rails.
- A blue ring marks where a corner was drawn before it moved, and a pink cross marks a dropped one.

**Cushions put the chalk on and take it off,** whenever they're hit, in turn or not. The one at a
stroke's first remaining corner has a blue square for a badge, and chalks the ball. The one at its
last has a black triangle, and wipes it, after which it leaves a dotted track. A stroke with one
corner left is a dot, whose cushion has a lime diamond, dabs a spot and sends the ball on clean. A
dot at either end of the route is a spot where the ball starts, or wherever it comes to rest.

**Fill the table** enlarges a small figure, and sets out its cushions afresh. The smallest upright
box around the scribble is centered on (500,270), and enlarged equally both ways until it's 900 wide
or 440 high. The button is disabled if the box is already that large, is a single point or is empty.
If the unbumped chalk would lose a line or a dot, the page says so and changes nothing. Filling
leaves Keep drawing as it was, and with that off, the next stroke starts a new figure.

**Undo** goes back a figure or a stroke, up to 50 times, and undoes **Clear** and Fill the table
too. It skips a cleared table, so undoing the first stroke after Clear brings back the figure from
before. **Redo** takes back each Undo in turn, until anything else changes the figure. Both give
back the very drawing, with its scribble, strokes, cushions, marks and address, and nothing bumped.

**Copy link** gives an address that holds the figure, without any bump. A link begins with how many
corners it has, and opens with all its strokes and dots or not at all. An older link has no count.
It opens as one stroke, and the address bar then shows it with a count. With no link, or one that
can't be read, the page shows its own signature, which gets a link of its own if Undo or Redo brings
it back. A link that can't be read also gets a warning, for six seconds from when its tab is first
seen.

**Chalk only** hides the cushions, the marks and the track. **Sound** plays a note for each contact
as the ball rolls, and stray contacts in the same frame share one knock.

**A resting hand** shuts out a pen, or any other pointer, for as long as it's on the cloth. If the
system cancels a touch, as it does a palm's, that touch changes neither the figure nor the time in
which a stroke joins. The cue waits while it's down, and then strikes. A stroke that began under it
counts in full if the touch is canceled before the stroke ends, and is otherwise ignored.

## Limits

- Drawing needs a pointer. The keyboard can pick a sample, and do everything else.
- A first stroke that stays within 20 pixels is forgotten, so a figure can't be begun with a tap.
- A figure's strokes have at most 2,000 points in all, and the page says when the chalk has run out.
- There are at most 100 cushions, and past that the slightest corners are dropped. In a figure of
  several strokes, dots and the ends of strokes go last, and outlast corners that they clash with.
- Each new stroke plans the whole figure again, and may move or drop any corner, even one that had
  room before. So the chalk may lose a dot, or have a spot in place of a line.
- Where a line or a dot has been lost, the planner tries moving a dropped corner and one other
  together. It gives up after a fixed amount of work, and skips a figure that has all 100 cushions
  or over 30 dropped corners. So a crowded figure can lose one that there was room for, or be
  refused by Fill the table.
- Planning may hold the page. A dense scrawl takes up to a second, and a link packed with 2,000
  corners two to seven. A stroke that's drawn meanwhile shows once the page is free. It keeps its
  shape only if the browser lists the moves that the page missed, which takes https or localhost.
- A reload keeps only the figure's corners, and loses its scribble, any bump, and what could be
  undone or redone. An empty table comes back as the page's own signature. The corners may have a
  smaller box than the scribble had, so a figure that filled the table can sometimes be enlarged a
  little more after a reload, or from its link.
- If an older link is cut between two corners, it opens as a shorter figure, with no warning.
- The ball is hit just hard enough to finish the figure, and has no spin. One that's wedged stops
  after 200 contacts more than there are cushions.
- A bumped cushion may overlap another, or overhang a rail or a pocket. The ball bounces properly
  off what's drawn.
- In a tight knot, a badge may overlap another cushion.
- The samples are faint in a light high-contrast theme.

## What is proved, and what is only tested

The proofs cover the code in site/src/rules, for calls that return. They don't show that planning
ends or never panics, and they stop in three other places:
- They take a distance or an angle as the code works it out. That those are right is only tested,
  against slow models in collision.tests, segment.tests and route.tests.
- They don't show that a corner had to move or go. What's proved of reducing a stroke, adding one
  and enlarging a figure is about the corners before the planner has moved or dropped any.
- They don't cover the page. That it passes the rules the right things, and draws their answers, is
  only tested. So are the controls, Undo and Redo, whether a press joins the figure, canceled
  touches, and that what's drawn and what joins don't depend on how busy the page is.

**The chalk line comes from the ball's actual bounces.** The code that rolls the ball is given the
cushions, the ball and how hard it's hit, and never sees the drawing.
- It's proved that each contact follows from the one before it, with no nearer cushion, rail or
  pocket passed over, and is named for the thing that was met. None is out of the ball's range or
  comes after a pocket, and none is left off the end unless the ball drops or gets wedged. Every
  pocket reaches inside the rails. At any moment, the ball's path is its start, then just the
  contacts that it has made so far, in order, and then the place where it is.
- Only tests check how far ahead a cushion, a rail or a pocket is, the angle at which the ball
  leaves, where the six pockets are, and that the page draws the cushions that the ball met.

**Chalk and spots lie only where the ball really went, and the chalk goes on or off only at a
cushion.**
- It's proved that with nothing bumped, a run has chalk exactly when both its ends are from the same
  stroke, whichever corners were dropped. Each corner of a plan is from the stroke it was drawn in.
- It's proved that at any moment and after any bump, each run is chalked or clean as the cushions
  that were hit say, and a rail or a pocket changes nothing. The lines of one kind have just the
  runs of that kind. Every spot is on the path: one for each dab so far, and one for a dot at either
  end. The last waits until the ball stops, and a pocketed ball leaves none there.
- Only tests check that with nothing bumped the spots are just the dots, that a cushion's badge
  names its job, and that the chalk and the track keep up with the ball and the slider.

**The call is true to the shot.**
- It's proved that each call is made exactly when its rule above says, going by the planned route
  and allowing a millionth of a unit for rounding. The judge names the first thing that went wrong,
  and a shot with nothing bumped is never crooked.
- It's checked for every figure that the unbumped shot is complete, and that its path has the
  route's points and no others, each to within 0.01 units. The planner rolls the ball, and panics if
  not. It's proved that no plan skips that check, and that only a figure of under two corners is
  refused.
- Only tests check that the planner never panics there, that the route is the unbumped shot to
  within that millionth, and that the ball is never inside a cushion. They also check that the call
  and the beads agree with the chalk, wait for the ball, and keep up with a drag or a slider.

**Corners that had to move or be dropped are shown.**
- It's proved that a plan accounts for every corner. It calls one kept only if the route has it
  exactly where it was drawn, and dropped only if the route leaves it out. The ball starts along the
  route's first run and is given the route's length to roll, and by the check above every kept
  corner is on its path until something is bumped.
- Only tests check the marks and the counts, on figures of up to some 1,800 corners. They also check
  how far a corner moves, that it couldn't be put back with the others left where they are, the
  limit of 100 cushions, and which corners go last. So too that saving a line or a dot drops no
  other corner, and changes no figure that lost neither.

**A cushion that would block the route is shortened or shifted.**
- It's proved that a cushion keeps its stub's place and angle, and is at most 40 long. If it grows
  at all, its ends are inside the rails and out of the pockets, and it's clear of the other cushions
  and of every run but its own two.
- Only tests check that a stub has that room too, and that a cushion is only shifted or shortened
  when something is in its way.

**A bump moves one cushion, and Restore undoes it.**
- It's proved that the ball is rolled with the bumped cushion in its new place, and nothing else
  changed. With the bump gone, the shot is the very one that was planned, and so is complete.
- Only tests check where that new place is, that it's clear of the ball, and that a bump is always
  of a cushion that's on the table.

**Every point of the scribble is within 8 units of its run, and a new stroke leaves the earlier ones
as they were drawn.**
- It's proved of every drawing, filled or not, that the corners are points of the scribble, in the
  order drawn, and include both ends of each stroke. Each point between two corners is within 8
  units of the run that joins them. A stroke keeps every point that it's given, rounded and brought
  onto the cloth, unless that's under 4 units from the last or there are already 2,000.
- It's proved that a new stroke changes no earlier corner or stroke, even a link's, and continues
  the last one exactly when it began within 8 units of its end. Otherwise it's a dot or is reduced
  by itself, as long as it fits in the 2,000 points. A figure never has more points or corners.
- Only tests check that reducing leaves no corner that a run could do without, that a line that's
  gone over several times keeps its turns, which corners a continuing stroke adds, and where a
  stroke is cut off when the chalk runs out.

**Filling the table keeps the figure's proportions, and every line and dot, apart and in order.**
- It's proved that each point of the scribble goes to its enlarged place, to the nearest whole unit
  with halves rounded up, and stays in its own stroke and in order. None is added or lost. Across
  the table and down it, every gap grows by the same factor, to within a unit, and none gets
  smaller. Each corner is still a corner, and none is put under 50 units from a rail. A run gains
  corners only if the scribble now strays over 8 units from it, and that stretch is then reduced by
  itself.
- It's proved that a stroke with two or more corners left in the small figure's plan has at least
  two in the large one's, and that a stroke with one has at least one. A fill is refused just when
  that would fail, or the box is already large enough, a single point or empty.
- Only tests check that points are whole numbers on the cloth, which those proofs take them for, and
  that the ball then leaves as many lines and spots. They also check that the button is disabled
  just when it should be, and that a refusal leaves the table, its address, Undo and Redo alone.

**A link that the page writes can't be cut into another figure.**
- It's proved that however much is cut from the end of one, what's left isn't read as a figure. If a
  whole link opens, it has as many corners as the figure, in the same strokes and dots.
- Only tests check that a whole link does open, with each corner exactly in its place, that the
  address and Copy link both give such a link, and that the warning shows.

## The code

    stet run --watch       # serves the page, and reloads it after each change
    stet test              # runs the tests, many of them in Chromium
    stet test --scripts    # also runs the scripts in test/, with Python 3.10 or later
    stet prove             # proves the claims
    stet release           # writes the site to site/dist

| In site/src | What it holds |
|-|-|
| rules/vector, segment, cloth | Geometry, and the table's sizes |
| rules/scribble, reduction, strokes, drawing | From a hand's points to a figure's corners |
| rules/enlargement | Where each point goes when the table is filled |
| rules/route, leeway | A route's clashes, and how far a corner may move |
| rules/routing, mending, taking_back, saving | Where the corners go, by three searches in turn |
| rules/cushion, fitting, plan | From those corners to cushions |
| rules/layout | A drawing with its plan, and whether it may fill the table |
| rules/collision, shot, verdict, outcome, bump | The ball, the judge, the call and the bump |
| rules/jobs, trail | Which cushions wipe, chalk and dab, and what the ball leaves |
| rules/link | A figure as the text of a link |
| game, hand, playback, sharing, sound | The page's state |
| samples, wording | The sample figures, and what the page says of a shot |
| app, views/ | The table and the panel, with their styles |
| views/pointer, coordinates | From pointer events to the cloth, and from the cloth to SVG |

The rules have no vars or views. Tests are beside the code that they test, and filling.tests and
keep_drawing.tests each follow one control through the whole page. Shared helpers are in
rules/figures.tests and player.tests. The spec functions and the tests' slow models repeat some of
the code on purpose, so that one slip can't change both.

The scripts in test/ do what a page test can't. paint.py checks that the chalk, a spot, the
cushions, their badges and the marks are really painted in their colors. busy.py draws with a mouse,
a pen and a finger while the page is held up. buttons.py drags with the mouse's other buttons, and
clipboard.py presses Copy link in a browser that refuses to copy.

The page uses Stet's look, icons, toasts and extra/undo. It leaves out extra/zoomable, since a drag
on the table has to draw and not pan, and widgets/shortcuts and tooltips, since every command is a
labeled control that's always on the page.
