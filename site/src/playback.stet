// The clock that a shot is watched by. The shot itself is worked out all at once.

// The cue draws back for this long. pieces.css animates it over the same time.
const line_up_time = 1500ms

pub type Phase = lining_up | rolling | still

pub var phase = Phase.still

// How much of the shot's time has passed, from zero to one.
pub var progress = 1.0

// Whether the clock was set to where it is, rather than running there.
pub var has_jumped = false

// This changes each time the cue is lined up, so that its animation starts over.
pub var takes = 0

pub live is_over = @progress >= 1.0

// How much of its way the ball has come. It slows down as it goes.
pub live share_rolled = 1.0 - (1.0 - @progress).pow(1.5)

// Plays a shot that's `distance` long from the start.
pub action play(distance: F64) {
  restart if running

  @phase = :lining_up
  @progress = 0.0
  @has_jumped = false
  @takes += 1
  await sleep(line_up_time)

  @phase = :rolling
  duration_ms = min(800.0 + distance * 1.5, 14_000.0)
  var last_frame = await Window.next_frame()
  while @progress < 1.0 {
    now = await Window.next_frame()

    // A hidden tab gets no frames, so a long gap counts as a short one.
    @progress = min(@progress + min(now - last_frame, 250.0) / duration_ms, 1.0)
    last_frame = now
  }

  @phase = :still
}

// Stops the clock at some share of the shot's time.
pub fn seek(share: F64) {
  play.stop()
  @phase = :still
  @progress = share.clamp(0.0, 1.0)
  @has_jumped = true
}

pub fn finish() { seek(1.0) }
