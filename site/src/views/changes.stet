// What the planner had to change: marks on the cloth, and a key that counts them.
import ../rules/plan { Corner, Plan }
import ../rules/vector { Vector }
import ./coordinates { rounded }

// A moved corner has a ring where it was drawn, and a line to where it went. A dropped one has a
// cross.
pub view CornerMarks(corners: List<Corner>) {
  <g class="marks">
    for i, corner in corners key i {
      if corner.fate() == :dropped {
        <Cross at={corner.drawn}/>
      } else if corner.fate() == :moved and corner.placed is some(placed) {
        <Ring at={corner.drawn} to={placed}/>
      }
    }
  </g>
}

view Ring(at: Vector, to: Vector) {
  <g class="moved">
    <path d="M {at.x} {at.y} L {rounded(to)}"/>
    <circle cx={at.x} cy={at.y} r="5.5"/>
  </g>
}

view Cross(at: Vector) {
  <path class="dropped" transform="translate({at.x} {at.y})" d="M -5 -5 L 5 5 M 5 -5 L -5 5"/>
}

pub view Changes(plan: Plan) {
  live moved = plan.corners.count(corner => corner.fate() == :moved)
  live dropped = plan.corners.count(corner => corner.fate() == :dropped)
  live shifted = plan.cushions.count(cushion => cushion.fit() == :shifted)
  live shortened = plan.cushions.count(cushion => cushion.fit() == :shortened)

  <section class="of-figure">
    <h2>"Making it fit"</h2>
    if @moved + @dropped + @shifted + @shortened == 0 {
      <p>"Every corner is where it was drawn, and every cushion had room."</p>
    } else {
      <ul class="key">
        <Entry count={@moved} noun="corner" change="moved">
          <Ring at={Vector(-6, 0)} to={Vector(12, 0)}/>
        </Entry>
        <Entry count={@dropped} noun="corner" change="dropped"><Cross at={Vector {}}/></Entry>
        <Entry count={@shifted} noun="cushion" change="shifted">
          <path class="shifted" d="M -11 0 H 11"/>
        </Entry>
        <Entry count={@shortened} noun="cushion" change="shortened">
          <path class="shortened" d="M -5 0 H 5"/>
        </Entry>
      </ul>
    }
  </section>
}

// The children are the entry's symbol.
view Entry(count: Int, noun: Str, change: Str, children: view()) {
  <li class.none={count == 0}>
    <svg viewBox="-16 -8 32 16" aria-hidden="true">children()</svg>
    "{count.with_noun(noun)} {change}"
  </li>
}
