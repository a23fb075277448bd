# Signed With One Shot

Draw a figure on a pool table, and the page sets out little cushions so that one ball traces it in
chalk. It's a web page of HTML and SVG, written in Stet. Stet's pages are experimental, and this
one has only been tried in Chromium.

    stet run --watch    # serves it at http://127.0.0.1:8080, and needs Node 22.15 or later
    stet test           # runs the tests, many of them in Chromium
    stet prove          # proves the claims
    stet release        # writes the site to site/dist

## Using it

- **Draw** on the cloth with a mouse, a pen or a finger, or pick a figure from the panel. Let go,
  and the ball is struck a second and a half later. A stroke that begins before then joins the
  figure, by a straight run, since the ball can't lift off. One that begins later starts a new one.
- **Bump** a cushion by tapping or dragging it, or with the list and the slider in the panel.
  **Restore** puts it back and replays the shot. Bumping a second cushion restores the first.
- **Read the table.** A blue ring is where a corner was drawn before it had to move, and a pink
  cross is a corner that was dropped. Orange cushions were shifted, and violet ones shortened. The
  beads under the table are what the ball has touched, in order.
- **Copy link** gives an address that holds the figure, without any bump. A reload keeps it too.
  **Chalk only** hides the cushions and the marks, and **Sound** plays a note for each contact.

## Its rules

The rules are in site/src/rules, which has no vars or views. The proofs cover that code, for calls
that return. That the page draws what it works out is only tested.

**The chalk line comes from the ball's actual bounces.** The code that rolls the ball is given the
cushions, the ball and how hard it's hit, and never sees the drawing.
- Proved: each contact follows from the one before it, with no nearer cushion passed over. None is
  left off the end, unless the ball drops into a pocket or gets wedged. The line goes through every
  contact that's been made, and has no other points but its two ends.
- Only tested: the geometry of a bounce, which is how far ahead a cushion, a rail or a pocket is,
  and the angle at which the ball leaves.

**A shot is complete only if it hits every cushion in the planned order, with no extra contacts.**
- Proved: the judge says "complete" exactly then, so never after a rail, a pocket or a second touch.
  Otherwise it names the first thing that went wrong.
- Checked for every figure: the planner rolls the ball, and gives no plan unless the shot is
  complete. It's proved that no plan gets past that check.
- Only tested: that the planner does find a plan, that the ball then turns where the plan says, that
  cushions stay on the cloth and off each other, and that nothing is called until the ball stops.

**Corners that had to move or be dropped are shown.**
- Proved: a plan accounts for every corner of the figure. It calls a corner kept only if the route
  has it exactly where it was drawn, and dropped only if the route leaves it out.
- Only tested: the marks and the counts, and that no such corner could simply be put back.

**One cushion can be bumped, and restored.**
- Proved: a bump changes nothing but its own cushion, and with the bump gone the shot is the very
  one that was planned, and so is complete.
- Only tested: where a bumped cushion goes.

**A scribble is reduced to straight runs.**
- Proved: the points that are chosen as corners include both ends, and each point between two of
  them is within 8 units of the run that joins them. The cloth is 1000 by 540.
- Only tested: measuring that distance, and that few corners are chosen.

## What the brief left open

- The corners of a figure are those that the reduction leaves. The wobbles that it smooths away
  aren't marked as dropped, but the scribble shows faintly under the chalk.
- A cushion that's in the way slides along its own face, and then gets shorter. If even a stub has
  no room, a corner moves by up to 36 units, and failing that one is dropped. Corners also move in
  to 30 units from the rails.
- There are at most 100 cushions. Past that, the slightest corners are dropped, and marked. A
  scribble has at most 2,000 points, and the page says when the chalk has run out.
- The ball is hit just hard enough to finish the figure, and has no spin. One that's wedged stops
  after 200 contacts more than there are cushions.
- The verdict goes by contacts alone. So a slight bump can bend the line and leave the shot complete.
- Planning runs on the page's own thread. A signature took about 40 ms, and a dense scrawl of 150
  corners half a second. A link that's packed with 2,000 corners can hold the page up for seconds.

## The code

| In site/src | |
|-|-|
| rules/scribble, reduction | From a hand's points to a figure's corners |
| rules/route, routing, cushion, fitting, plan | From corners to cushions |
| rules/collision, shot, verdict, bump | The ball, the judge and the bump |
| game, hand, playback, sharing, sound | The page's state |
| views/ | The table and the panel, each with its own styles |

It uses Stet's look, icons, toasts and extra/undo. It leaves out extra/zoomable, since a drag on the
table has to draw and not pan, and widgets/shortcuts and tooltips, since every command is a labeled
control that's always on the page. Drawing needs a pointer, and the rest works from the keyboard.
