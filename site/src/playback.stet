// The clock that a shot is watched by. The shot itself is worked out all at once.
// Times are in milliseconds, on the clock that stamps the pointer's events.
import browser

// The cue draws back for this long. pieces.css animates it over the same time.
const line_up_time = 1500.0

pub type Phase = lining_up | rolling | still

pub var phase = Phase.still

// How much of the shot's time has passed, from zero to one.
pub var progress = 1.0

// Whether the clock was set to where it is, rather than running there.
pub var has_jumped = false

// This changes each time the cue is lined up, so that its animation starts over.
pub var takes = 0

// When the cue's time began. It's none once the clock has been set by hand.
var lined_up_at: F64? = none

// How much of that time had already gone when the cue appeared, as it may have during planning.
pub var head_start = 0.0

pub live is_over = @progress >= 1.0

// How much of its way the ball has come. It slows down as it goes.
pub live share_rolled = 1.0 - (1.0 - @progress).pow(1.5)

pub fn time_now() -> F64 { window.performance.now() }

// This goes by the time and not the phase, since a busy page hears of a press long after it's made.
pub fn is_before_strike(time: F64) -> Bool {
  @lined_up_at is some(since) and time < since + line_up_time
}

// Plays a shot that's `distance` long from the start, with the cue's time counted from `since`.
pub action play(distance: F64, since: F64) {
  restart if running

  @phase = :lining_up
  @progress = 0.0
  @has_jumped = false
  @takes += 1
  @lined_up_at = since
  @head_start = (time_now() - since).clamp(0.0, line_up_time)
  await sleep(Duration.from_ms((line_up_time - @head_start).ceil().to_int_clamped()))

  @phase = :rolling
  duration_ms = min(800.0 + distance * 1.5, 14_000.0)
  var last_frame = await Window.next_frame()
  while @progress < 1.0 {
    now = await Window.next_frame()

    // A hidden tab gets no frames, so a long gap counts as a short one.
    @progress = min(@progress + min(now - last_frame, 250.0) / duration_ms, 1.0)
    last_frame = now
  }

  @phase = :still
}

// Keeps the cue from striking until the shot is played again. Its time still runs.
pub fn hold() {
  play.stop()
  @phase = :lining_up
  @progress = 0.0
}

pub live held_since: F64? = if @phase == :lining_up and not play.running {
  @lined_up_at
} else {
  none
}

// Stops the clock at some share of the shot's time.
pub fn seek(share: F64) {
  play.stop()
  @phase = :still
  @lined_up_at = none
  @progress = share.clamp(0.0, 1.0)
  @has_jumped = true
}

pub fn finish() { seek(1.0) }
