// The clock that a shot is watched by. The shot itself is worked out all at once.
// Times are in milliseconds, on the clock that stamps the pointer's events.
import browser

// The cue draws back for this long. pieces.css animates it over the same time.
const line_up_time = 1500.0

// What the cue is doing. `since` is when its time began, which keeps running while it's held back
// from striking. There's no cue once the clock has jumped to some moment, and stopped there.
pub type Phase = lining_up(since: F64) | held(since: F64) | struck(since: F64) | jumped

pub var phase = Phase.jumped

// How much of the shot's time has passed, from zero to one.
pub var progress = 1.0

// This changes each time the cue is lined up, so that its animation starts over.
pub var takes = 0

// How much of the cue's time had already gone when it appeared, as it may have during planning.
pub var head_start = 0.0

pub live is_over = @progress >= 1.0

// How much of its way the ball has come. It slows down as it goes.
pub live share_rolled = 1.0 - (1.0 - @progress).pow(1.5)

pub fn time_now() -> F64 { window.performance.now() }

fn Phase.lined_up_at(self) -> F64? {
  match self {
    :lining_up(since) | :held(since) | :struck(since) => since
    :jumped => none
  }
}

// This can be true of a ball that's been struck, since a busy page hears of a press long after it's
// made.
pub fn Phase.is_before_strike(self, time: F64) -> Bool {
  @lined_up_at() is some(since) and time < since + line_up_time
}

// Plays a shot that's `distance` long from the start, with the cue's time counted from `since`.
pub action play(distance: F64, since: F64) {
  restart if running

  @phase = :lining_up(since)
  @progress = 0.0
  @takes += 1
  @head_start = (time_now() - since).clamp(0.0, line_up_time)
  await sleep(Duration.from_ms((line_up_time - @head_start).ceil().to_int_clamped()))

  @phase = :struck(since)
  duration_ms = min(800.0 + distance * 1.5, 14_000.0)
  var last_frame = await Window.next_frame()
  while @progress < 1.0 {
    now = await Window.next_frame()

    // A hidden tab gets no frames, so a long gap counts as a short one.
    @progress = min(@progress + min(now - last_frame, 250.0) / duration_ms, 1.0)
    last_frame = now
  }
}

// Keeps the cue from striking until the shot is played again.
pub fn hold() {
  play.stop()
  @phase = :held(@phase.lined_up_at() else panic("there's no cue to hold"))
  @progress = 0.0
}

// Stops the clock at some share of the shot's time.
pub fn seek(share: F64) {
  play.stop()
  @phase = :jumped
  @progress = share.clamp(0.0, 1.0)
}

pub fn finish() { seek(1.0) }
