// The controls for watching a shot again.
import icons { Icon }
import ../game
import ../playback

const notches = 1000

pub view Transport() {
  live notch = (playback.progress * F64(notches)).to_int_clamped(0, notches)

  <div class="transport">
    <button class="primary" disabled={game.shot is none} on.click={game.replay()}>
      <Icon name={icons.play}/>
      "Replay"
    </button>
    <input
      type="range"
      aria-label="Progress of the shot"
      min="0"
      max={notches}
      disabled={game.shot is none}
      value={@notch}
      on.input={playback.seek(F64(value) / F64(notches))}
    />
  </div>
}
