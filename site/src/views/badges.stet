// The badges on cushions that wipe, chalk or dab, and a key to them. A cushion's color already says
// how it was fitted, so each job has a shape.
import ../rules/jobs { Job }
import ../rules/segment { Segment }
import ../rules/vector { Vector }
import ./chalk { Track }
import ./coordinates { rounded }

// It goes behind the cushion, so it hides neither a short one nor the ball's line.
pub view Badge(job: Job, spine: Segment) {
  at = (spine.from + spine.to) / 2.0 + spine.direction().perpendicular() * 13.0

  <g class="on-cloth" transform="translate({rounded(at)})">
    <Shape job={job}/>
  </g>
}

table outline(job: Job) -> Str {
  :plain  => ""
  :wipes  => "M 0 -7 L 7.5 6 H -7.5 z"
  :chalks => "M -6 -6 h 12 v 12 h -12 z"
  :dabs   => "M 0 -7.5 L 7.5 0 L 0 7.5 L -7.5 0 z"
}

view Shape(job: Job) {
  <path class="job {job.name}" d={outline(job)}/>
}

pub view BadgeKey() {
  <ul class="legend of-figure" aria-label="Key to the cushions' badges and the track">
    <Meaning text="Wipes the ball clean"><Shape job={:wipes}/></Meaning>
    <Meaning text="Chalks the ball"><Shape job={:chalks}/></Meaning>
    <Meaning text="Dabs a spot, and wipes the ball"><Shape job={:dabs}/></Meaning>
    <Meaning text="Where the ball rolled clean">
      <Track points={[Vector(-12, 0), Vector(13, 0)]}/>
    </Meaning>
  </ul>
}

// The children are the symbol that's explained.
view Meaning(text: Str, children: view()) {
  <li>
    <svg viewBox="-16 -8 32 16" aria-hidden="true">children()</svg>
    {text}
  </li>
}
