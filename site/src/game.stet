// The figure that's on the table, and all that follows from it.
import router
import extra/undo
import widgets/toasts
import ./playback
import ./rules/bump { Bump, shoot }
import ./rules/drawing { Drawing }
import ./rules/layout { Layout }
import ./rules/link
import ./rules/plan { Plan }
import ./rules/segment { Segment }
import ./rules/shot { Shot }

// How far a tap twists a cushion, in degrees.
const knock_twist = 6

var layout = Layout.of(Drawing())
pub live drawing = @layout.drawing
pub var bump: Bump? = none

// Hides all but the chalk and the ball, for admiring the line. A new figure or a bump brings
// the rest back, so that nobody misses a corner that moved.
pub var is_chalk_only = false

// While this is on, every press on the cloth adds a stroke, and only the panel can bump.
pub var keeps_drawing = false

var history = undo.History<Layout>.new(max_steps: 50)

// Whether the shot that's playing is the first of a figure that's just been drawn by hand.
var is_first_take = false

pub live can_undo = @history.can_undo()
pub live can_redo = @history.can_redo()

pub live can_fill = @drawing.can_be_enlarged()

// Whether the strike is what closes the figure to more strokes.
pub live is_open_until_strike = @is_first_take and not @keeps_drawing

pub live plan: Plan? = @layout.plan
pub live shot: Shot? = @plan.map(it => shoot(it, @bump))

// The cushions as they stand, with the bump.
pub live spines: List<Segment> = @shot?.cushions else []

// A bump is always of a cushion that's on the table.
tested claim if @bump is some(current) { 0 <= current.cushion < @spines.size }

// How far the ball has come on the screen, and how many contacts it has made on the way.
pub live rolled = (@shot?.rest.rolled else 0.0) * playback.share_rolled
pub live contacts_made = @shot?.contacts_by(@rolled).size else 0

pub fn set_chalk_only(is_on: Bool) { @is_chalk_only = is_on }
pub fn set_keeps_drawing(is_on: Bool) { @keeps_drawing = is_on }

// Whether a stroke joins the figure. Only Keep drawing lets one join after the strike.
pub type Joining = starts_anew | joins_before_strike | joins_after_strike

pub fn joining_at(pressed_at: F64) -> Joining {
  is_open = @keeps_drawing and not @drawing.figure.is_empty()
  if playback.phase.is_before_strike(pressed_at) and (is_open or @is_open_until_strike) {
    :joins_before_strike
  } else if is_open {
    :joins_after_strike
  } else {
    :starts_anew
  }
}

pub fn replay() {
  @is_first_take = false
  play(playback.time_now())
}

pub fn resume_held_shot() {
  if playback.phase is :held(since) { play(since) }
}

fn play(since: F64) {
  if @shot is some(shot) { playback.play(shot.rest.rolled, since) } else { playback.finish() }
}

fn lay_out(next: Drawing) -> Layout {
  if next == @drawing { @layout } else { Layout.of(next) }
}

fn set_out(next: Layout) {
  show(next)
  update_address()
}

// The cue's time runs from when the hand let go, however long the figure takes to plan.
pub fn draw(next: Drawing, let_go_at: F64) {
  set_out(lay_out(next))
  play(let_go_at)
  @is_first_take = true
}

pub fn set_out_sample(sample: Drawing) {
  @keeps_drawing = false
  set_out(lay_out(sample))
}

pub fn clear() { set_out(lay_out(Drawing())) }

pub fn fill_table() {
  if not @can_fill { return }
  if @layout.filled() is some(large) {
    set_out(large)
  } else {
    toasts.show(
      "Filling would lose a line or a dot, so the table is left as it is.",
      kind: :warning,
    )
  }
}

pub fn undo_drawing() {
  if not @history.undo(edit @layout) { return }
  restore()
  update_address()
}

pub fn redo_drawing() {
  if not @history.redo(edit @layout) { return }
  restore()
  update_address()
}

// Sets out a figure that came with the address, and so plays without being asked for.
pub fn open(arrived: Drawing) {
  show(lay_out(arrived))
  if Window.matches_media("(prefers-reduced-motion: reduce)") { playback.finish() }
}

pub fn update_address() { router.replace("#{link.encode(@drawing.figure)}") }

fn show(next: Layout) {
  if next.drawing != @drawing and not @drawing.figure.is_empty() { @history.record(@layout) }
  @layout = next
  restore()
}

// The bump that a drag goes on from, which is one that does nothing if the cushion has none.
pub fn bump_of(cushion: Int) -> Bump {
  if @bump is some(current) and current.cushion == cushion and @plan is some(plan) {
    current.settled(plan)
  } else {
    Bump { cushion }
  }
}

// Changes the bump, and shows at once what comes of it.
pub fn adjust(changed: Bump?) {
  set_bump(changed)
  playback.finish()
}

pub fn knock(cushion: Int) {
  set_bump(Bump { cushion, twist: knock_twist })
  replay()
}

pub fn restore() {
  set_bump(none)
  replay()
}

pub fn knock_or_restore(cushion: Int) {
  if @bump?.cushion == cushion { restore() } else { knock(cushion) }
}

fn set_bump(changed: Bump?) {
  @bump = changed
  @is_chalk_only = false
}
