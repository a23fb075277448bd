// A button for each sample figure.
import ../game
import ../rules/drawing { Drawing }
import ../samples { Sample }
import ./coordinates { listed }

pub view Gallery() {
  <section>
    <h2>"Try a figure"</h2>
    <div class="gallery">
      for sample in Sample.all { <Thumbnail sample={sample}/> }
    </div>
  </section>
}

view Thumbnail(sample: Sample) {
  live scribble = sample.scribble()

  <button
    class="plain"
    aria-label={sample.label}
    on.click={game.pick_sample(Drawing.of(@scribble))}
  >
    <svg viewBox="0 -20 1000 580" aria-hidden="true">
      <polyline points={listed(@scribble.points)}/>
    </svg>
  </button>
}
