// The ball's contacts, as notes. Each planned one rings higher the higher up the table it is, so a
// figure plays its own tune, and a stray one is a dull knock.
import browser
import ./game
import ./playback
import ./rules/cloth
import ./rules/verdict { judge }

// Two octaves of a pentatonic scale, in semitones, so that any run of notes sounds well.
const scale = [0, 2, 4, 7, 9, 12, 14, 16, 19, 21, 24]
const middle_c = 261.63
const knock = 98.0

// This is a port so that a test can listen.
pub port Speaker {
  ring(frequency: F64, seconds: F64)
}

pub var is_on = false

pub fn toggle() {
  @is_on = not @is_on
  if @is_on { Speaker.ring(middle_c * 2.0, 0.5) }
}

// How many of the shot's contacts have gone by, heard or not.
var contacts_passed = 0

task ring_contacts {
  restart on game.contacts_made

  first_new = replace(edit @contacts_passed, game.contacts_made)
  if not @is_on or playback.phase is :jumped { return }
  plan = game.plan else return
  shot = game.shot else return
  for index in first_new..game.contacts_made {
    if judge(shot.contacts[..index + 1], plan.cushions.size) is :strayed(_, _) {
      // The rest are strays too. A wedged ball makes hundreds at once, so they share one knock.
      Speaker.ring(knock, 0.12)
      return
    }

    Speaker.ring(pitch_at(shot.contacts[index].ball.at.y), 0.5)
  }
}

fn pitch_at(y: F64) -> F64 {
  step = ((1.0 - y / cloth.height) * F64(scale.size)).to_int_clamped(0, scale.size - 1)
  middle_c * (F64(scale[step]) / 12.0).exp2()
}

// A browser allows sound only after a click, so this is made when the sound is turned on.
var audio: AudioContext? = none

pub data WebAudio {}

pub WebAudio is Speaker {
  fn ring(self, frequency: F64, seconds: F64) {
    if sound.audio is none and window.supports("AudioContext") { sound.audio = AudioContext() }
    context = sound.audio else return
    now = context.current_time
    tone = OscillatorNode(context, frequency: frequency, type: :triangle)
    volume = GainNode(context)
    volume.gain.set_value_at_time(0.18, now)
    volume.gain.exponential_ramp_to_value_at_time(0.001, now + seconds)
    tone.connect(volume)
    volume.connect(context.destination)
    tone.start(now)
    tone.stop(now + seconds)
  }
}
