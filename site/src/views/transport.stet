// The controls under the table.
import icons { Icon }
import ../game
import ../playback
import ../sharing

const notches = 1000

pub view Transport() {
  live notch = (playback.progress * F64(notches)).to_int_clamped(0, notches)

  <div class="transport">
    <label>
      <input
        type="checkbox"
        role="switch"
        checked={game.keeps_drawing}
        on.change={game.set_keeps_drawing(checked)}
      />
      "Keep drawing"
    </label>
    <button class="primary" disabled={game.shot is none} on.click={game.replay()}>
      <Icon name={icons.play}/>
      "Replay"
    </button>
    <input
      type="range"
      aria-label="Progress of the shot"
      min="0"
      max={notches}
      disabled={game.shot is none}
      value={@notch}
      on.input={playback.seek(F64(value) / F64(notches))}
    />
    <div class="tools">
      <button class="ghost" disabled={not game.can_undo} on.click={game.undo_drawing()}>
        <Icon name={icons.undo_2}/>
        "Undo"
      </button>
      <button class="ghost" disabled={not game.can_redo} on.click={game.redo_drawing()}>
        <Icon name={icons.redo_2}/>
        "Redo"
      </button>
      <div class="pair">
        <button class="ghost" disabled={game.drawing.figure.is_empty()} on.click={game.clear()}>
          <Icon name={icons.eraser}/>
          "Clear"
        </button>
        <button class="ghost" disabled={not game.can_fill} on.click={game.fill_table()}>
          <Icon name={icons.maximize_2}/>
          "Fill the table"
        </button>
      </div>
      <button class="ghost" disabled={game.plan is none} on.click={sharing.copy_link()}>
        <Icon name={icons.link}/>
        "Copy link"
      </button>
    </div>
  </div>
}
