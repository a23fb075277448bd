// Draw a figure, and one billiard ball traces it in chalk.
import widgets/toasts
import ./game
import ./hand
import ./sound { Speaker, WebAudio }
import ./views/badges { BadgeKey }
import ./views/beads { Beads }
import ./views/bumper { Bumper }
import ./views/changes { Changes }
import ./views/gallery { Gallery }
import ./views/pool_table { PoolTable }
import ./views/scoreboard { Scoreboard }
import ./views/transport { Transport }

with Speaker = WebAudio {}

view Page() {
  <div class="room dark">
    <header>
      <h1>"Signed With One Shot"</h1>
      <p>"Scribble on the cloth, and one ball will trace it in chalk."</p>
      <div class="switches">
        <label>
          <input
            type="checkbox"
            role="switch"
            checked={game.is_chalk_only}
            on.change={game.set_chalk_only(checked)}
          />
          "Chalk only"
        </label>
        <label>
          <input type="checkbox" role="switch" checked={sound.is_on} on.change={sound.toggle()}/>
          "Sound"
        </label>
      </div>
    </header>
    <main class.sketching={hand.sketch is not none}>
      <div class="stage">
        <PoolTable/>
        <Transport/>
        if game.plan is some(plan) and game.shot is some(shot) {
          <Beads shot={shot} cushion_count={plan.cushions.size}/>
          if game.drawing.figure.count() > 1 { <BadgeKey/> }
        }
      </div>
      <aside>
        <Scoreboard/>
        <Gallery/>
        if game.plan is some(plan) {
          if not plan.cushions.is_empty() { <Bumper cushion_count={plan.cushions.size}/> }
          <Changes plan={plan}/>
        }
      </aside>
    </main>
    <toasts.ToastList/>
  </div>
}
