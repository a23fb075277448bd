// What's added to the cloth while a cushion is bumped, to show what went wrong.
import ../game
import ../rules/plan { Plan }
import ../rules/shot { Shot }
import ../rules/verdict { judge }
import ./coordinates { listed }

// The way that the ball should have gone, and the place where the cushion should be.
pub view Intended(plan: Plan, bumped: Int) {
  <polyline class="intended" points={listed(plan.route)}/>
  if plan.setup.cushions.get(bumped) is some(spine) {
    <polyline class="vacated" points={listed([spine.from, spine.to])}/>
  }
}

// Numbers the cushions that the scoreboard names, and rings the first wrong contact once it's made.
pub view Mishap(plan: Plan, shot: Shot, bumped: Int) {
  live verdict = judge(shot.contacts, plan.cushions.size)
  live named: List<Int> = match @verdict {
    :complete => [bumped]
    :strayed(after, :cushion(hit)) => [bumped, after, hit]
    :strayed(after, _) | :stopped_short(after) => [bumped, after]
  }

  if @verdict is :strayed(after, _) and after < game.contacts_made {
    at = shot.contacts[after].ball.at
    <circle class="wrong-contact" cx={at.x} cy={at.y} r="15"/>
  }
  for index, cushion in plan.cushions if @named.has(index) key index {
    // The tag goes behind the cushion, away from the ball's line, and behind its badge if it has
    // one.
    setback = if plan.jobs.cushions[index] is :plain { 19.0 } else { 36.0 }
    at = cushion.anchor + cushion.along.perpendicular() * setback
    <g class="tag" class.bumped={index == bumped} transform="translate({at.x} {at.y})">
      <circle r="11"/>
      <text y="4.5">"{index + 1}"</text>
    </g>
  }
}
