// What the pointer is doing on the table: tapping a cushion, pushing one, or drawing.
import ./game { Joining }
import ./playback
import ./rules/bump { Bump, cushion_near }
import ./rules/drawing { Drawing }
import ./rules/scribble { Scribble }
import ./rules/strokes { Strokes }
import ./rules/vector { Vector }

// These are in pixels on the screen. A tap can be well off its cushion, but a push has to start
// right on it, or there'd be nowhere to begin a stroke on a crowded table.
const tap_distance = 20.0
const grab_distance = 8.0
const least_push = 6.0

// This is large enough that a stray tap never wipes the table.
const least_stroke = 20.0

// One pointer's place on the cloth. `id` tells a finger from any other that's on the screen, and
// `pixel` is how much of the cloth one pixel covers. `time` is when the hand did it, which may be
// well before the page hears.
pub data Touch { id: Int, at: Vector, pixel: F64, time: F64 }

// What a press turns into once it moves. `onto` is the drawing that a stroke will join, and
// `grabbed` is the cushion's bump, each as it was at the press.
type Intent = draw(stroke: Scribble, onto: Drawing) | push(grabbed: Bump)

// `bump_before` is what a push goes back to if it's interrupted, and `figure` is what was on the
// table at the press.
data Gesture { start: Touch, intent: Intent, bump_before: Bump?, figure: Strokes, has_begun: Bool }

var gesture: Gesture? = none

// What any other pointers that are down have done. They're shut out, unless the first is canceled.
var shut_out: List<Touch> = []

// Whether the pointer is resting on a cushion.
pub var can_grab = false

// The stroke that's being drawn just now, after any that it joins.
pub live sketch: Strokes? = match @gesture {
  some(Gesture { intent: :draw(stroke, onto), has_begun: true, .. }) => onto.sketch(stroke)
  else => none
}

pub fn press(touch: Touch) {
  if @gesture is some(held) and held.start.id != touch.id {
    @shut_out.retain(other => other.id != touch.id)
    @shut_out.push(touch)
    return
  }

  // If a menu swallowed a release, the same pointer presses again. What it had begun carries on,
  // and ends when this press does.
  if @gesture is some(held) and held.has_begun { return }

  // While a figure takes more strokes, even a tap is one, so that dotting an i bumps nothing.
  joining = game.joining_at(touch.time)
  joins = joining is not :starts_anew
  @gesture = Gesture {
    start: touch,
    intent: intent_at(touch, joins),
    bump_before: game.bump,
    figure: game.drawing.figure,
    has_begun: joins,
  }

  if joins { hold_or_end_shot(joining) }
}

// A stroke that joins the figure may yet be canceled, so it doesn't skip a strike that's to come.
fn hold_or_end_shot(joining: Joining) {
  if joining is :joins_before_strike { playback.hold() } else { playback.finish() }
}

fn intent_at(touch: Touch, joins: Bool) -> Intent {
  stroke = Scribble.through([touch.at])
  if joins { return :draw(stroke, game.drawing) }

  index = cushion_under(touch, grab_distance) else return :draw(stroke, Drawing())
  :push(game.bump_of(index))
}

pub fn move(touch: Touch) {
  if @gesture is none { @can_grab = cushion_under(touch, grab_distance) is not none }
  if is_shut_out(touch.id) { @shut_out.push(touch) }
  if @gesture?.start.id != touch.id { return }
  if edit @gesture is some(held) { held.follow(touch.at) }
  if @gesture is some(held) and held.has_begun {
    match held.intent {
      // A key may have started another shot since the press.
      :draw(_, _) => hold_or_end_shot(game.joining_at(held.start.time))
      :push(grabbed) => if held.is_on_same_figure() and not game.keeps_drawing {
        game.adjust(grabbed.pushed(touch.at - held.start.at))
      }
    }
  }
}

fn Gesture.follow(edit self, at: Vector) {
  threshold = if @intent is :push(_) { least_push } else { least_stroke }
  if at.distance_to(@start.at) >= threshold * @start.pixel { @has_begun = true }
  if edit @intent is :draw(stroke, _) { stroke.add(at) }
}

// A key or another finger can replace the figure, and take away the cushion that's being held.
fn Gesture.is_on_same_figure(self) -> Bool { @figure == game.drawing.figure }

pub fn release(id: Int, time: F64) {
  held = end_gesture(id) else return
  @shut_out = []
  if not held.has_begun {
    if not held.is_on_same_figure() { return }
    if cushion_under(held.start, tap_distance) is some(index) { game.knock_or_restore(index) }
  } else if held.intent is :draw(stroke, onto) {
    game.draw(onto.plus(stroke), time)
  }
}

pub fn cancel(id: Int) {
  held = end_gesture(id) else return
  if held.has_begun and held.intent is :push(_) and held.is_on_same_figure() {
    game.adjust(held.bump_before)
  }

  game.resume_held_shot()

  // The other pointers go on as if this one had never come down.
  for touch in replace(edit @shut_out, []) {
    if @gesture?.start.id == touch.id or is_shut_out(touch.id) { move(touch) } else { press(touch) }
  }
}

fn is_shut_out(id: Int) -> Bool { @shut_out.any(touch => touch.id == id) }

fn end_gesture(id: Int) -> Gesture? {
  @shut_out.retain(touch => touch.id != id)
  if @gesture?.start.id == id { @gesture.take() } else { none }
}

fn cushion_under(touch: Touch, pixels: F64) -> Int? {
  if game.is_chalk_only or game.keeps_drawing { return none }
  cushion_near(game.spines, touch.at, pixels * touch.pixel)
}
