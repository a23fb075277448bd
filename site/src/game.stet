// The figure that's on the table, and all that follows from it.
import router
import extra/undo
import widgets/toasts
import ./playback
import ./rules/bump { Bump, shoot }
import ./rules/drawing { Drawing }
import ./rules/layout { Layout }
import ./rules/link
import ./rules/plan { Plan }
import ./rules/segment { Segment }
import ./rules/shot { Shot }

// How far a tap twists a cushion, in degrees.
const knock_twist = 6

var layout = Layout.of(Drawing())
pub live drawing = @layout.drawing
pub var bump: Bump? = none

// Hides all but the chalk and the ball, for admiring the line. A new figure or a bump brings
// the rest back, so that nobody misses a corner that moved.
pub var is_chalk_only = false

// While this is on, every press on the cloth adds a stroke, and only the panel can bump.
pub var keeps_drawing = false

var history = undo.History<Layout>.new(max_steps: 50)

// Whether the shot that's playing is the first of a figure that's just been drawn by hand.
var is_first_take = false

pub live can_undo = @history.can_undo()
pub live can_redo = @history.can_redo()

pub live can_fill = @drawing.can_be_enlarged()

// Whether the figure takes more strokes only until the ball is struck.
pub live is_open_until_strike = @is_first_take and not @keeps_drawing

pub live plan: Plan? = @layout.plan
pub live shot: Shot? = @plan.map(it => shoot(it, @bump))

// The cushions as they stand, with the bump.
pub live spines: List<Segment> = @shot?.cushions else []

// A bump is always of a cushion that's on the table.
tested claim if @bump is some(current) { 0 <= current.cushion < @spines.size }

// How far the ball has come on the screen, and how many contacts it has made on the way.
pub live rolled = (@shot?.rest.rolled else 0.0) * playback.share_rolled
pub live contacts_made = @shot?.contacts_by(@rolled).size else 0

pub fn set_chalk_only(is_on: Bool) { @is_chalk_only = is_on }
pub fn set_keeps_drawing(is_on: Bool) { @keeps_drawing = is_on }

// Whether a stroke joins the figure. Only Keep drawing lets one join after the strike.
pub type Joining = starts_anew | joins_before_strike | joins_after_strike

pub fn joining_at(pressed_at: F64) -> Joining {
  stays_open = @keeps_drawing and not @drawing.figure.is_empty()
  if playback.phase.is_before_strike(pressed_at) and (stays_open or @is_open_until_strike) {
    :joins_before_strike
  } else if stays_open {
    :joins_after_strike
  } else {
    :starts_anew
  }
}

pub fn replay() {
  @is_first_take = false
  play(playback.time_now())
}

pub fn resume_held_shot() {
  if playback.phase is :held(since) { play(since) }
}

fn play(since: F64) {
  if @shot is some(shot) { playback.play(shot.rest.rolled, since) } else { playback.finish() }
}

pub fn draw(next: Drawing, let_go_at: F64) { change_figure(layout_for(next), :stroke(let_go_at)) }

pub fn pick_sample(sample: Drawing) {
  @keeps_drawing = false
  change_figure(layout_for(sample), :button)
}

pub fn clear() { change_figure(layout_for(Drawing()), :button) }

pub fn fill_table() {
  if not @can_fill { return }
  if @layout.filled() is some(large) {
    change_figure(large, :button)
  } else {
    toasts.show(
      "Filling would lose a line or a dot, so the table is left as it is.",
      kind: :warning,
    )
  }
}

// A figure that came with the address plays without being asked for.
pub fn open_from_address(arrived: Drawing) {
  change_figure(layout_for(arrived), :address)
  if Window.matches_media("(prefers-reduced-motion: reduce)") { playback.finish() }
}

pub fn undo_drawing() {
  if @history.undo(edit @layout) { play_new_figure(:button) }
}

pub fn redo_drawing() {
  if @history.redo(edit @layout) { play_new_figure(:button) }
}

pub fn update_address() { router.replace("#{link.encode(@drawing.figure)}") }

// Planning is slow, so the drawing that's already on the table isn't planned again.
fn layout_for(next: Drawing) -> Layout {
  if next == @drawing { @layout } else { Layout.of(next) }
}

// Where a figure came from.
type Origin = stroke(let_go_at: F64) | button | address

// This is one step for Undo, unless the drawing is the same or the table was empty.
fn change_figure(next: Layout, origin: Origin) {
  if next.drawing != @drawing and not @drawing.figure.is_empty() { @history.record(@layout) }
  @layout = next
  play_new_figure(origin)
}

// Plays the figure that has just come to the table, with nothing bumped.
fn play_new_figure(origin: Origin) {
  set_bump(none)
  if origin is not :address { update_address() }
  @is_first_take = origin is :stroke(_)

  // The cue's time runs from when the hand let go, however long the figure took to plan.
  if origin is :stroke(let_go_at) { play(let_go_at) } else { play(playback.time_now()) }
}

// The bump that a drag goes on from, which is one that does nothing if the cushion has none.
pub fn bump_of(cushion: Int) -> Bump {
  if @bump is some(current) and current.cushion == cushion and @plan is some(plan) {
    current.settled(plan)
  } else {
    Bump { cushion }
  }
}

// Changes the bump, and shows at once what comes of it.
pub fn adjust(changed: Bump?) {
  set_bump(changed)
  playback.finish()
}

pub fn knock(cushion: Int) {
  set_bump(Bump { cushion, twist: knock_twist })
  replay()
}

pub fn restore() {
  set_bump(none)
  replay()
}

pub fn knock_or_restore(cushion: Int) {
  if @bump?.cushion == cushion { restore() } else { knock(cushion) }
}

fn set_bump(changed: Bump?) {
  @bump = changed
  @is_chalk_only = false
}
