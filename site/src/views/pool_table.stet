// The table, with whatever is on it.
import ../game
import ../hand
import ../playback
import ../rules/plan { Plan }
import ../rules/shot { Shot }
import ../rules/strokes { Strokes }
import ../rules/trail { Trail }
import ./chalk { Chalk, ChalkDust, Spot, Track }
import ./changes { CornerMarks }
import ./coordinates { listed }
import ./furniture { Furniture }
import ./mishap { Intended, Mishap }
import ./pieces { BallPiece, Cue, CushionPiece }
import ./pointer { is_main_button, touch_of, touches_of }

pub view PoolTable() {
  <div class="pool-table">
    <Furniture/>
    <svg
      class="play"
      class.can-grab={hand.can_grab}
      viewBox={furniture.view_box}
      role="img"
      aria-label="The pool table"
      on.pointerdown={if is_main_button(event) { hand.press(touch_of(event)) }}
      on.pointermove={for touch in touches_of(event) { hand.move(touch) }}
      on.pointerup={hand.release(event.id, event.time_stamp)}
      on.pointercancel={hand.cancel(event.id)}
    >
      <ChalkDust/>
      if hand.sketch is some(sketch) {
        <Handwriting strokes={sketch} look="sketch"/>
      } else if game.plan is some(plan) and game.shot is some(shot) {
        <Arrangement key={listed(game.drawing.figure.points)} plan={plan} shot={shot}/>
      } else {
        <text class="invitation" x="500" y="280">"Draw here"</text>
      }
    </svg>
  </div>
}

view Handwriting(strokes: Strokes, look: Literal) {
  <g>
    for i, line in strokes.lines() key i {
      // A line of one point isn't painted, so a dot has its point twice.
      <polyline class={look} points={listed(if line.size == 1 { line + line } else { line })}/>
    }
  </g>
}

view Arrangement(plan: Plan, shot: Shot) {
  live trail = Trail.of(shot, plan.jobs, game.rolled)

  <g class="workings" class.put-away={game.is_chalk_only}>
    if game.bump is some(bump) {
      <Intended plan={plan} bumped={bump.cushion}/>
    } else {
      <Handwriting strokes={game.drawing.scribble} look="scribble"/>
    }
    <g class="tracks">
      for i, line in @trail.track() key i { <Track points={line}/> }
    </g>
  </g>
  <g class="lines">
    for i, line in @trail.chalk() key i { <Chalk points={line}/> }
  </g>
  <g class="spots">
    for i, spot in @trail.spots key i { <Spot at={spot}/> }
  </g>
  <g class="workings" class.put-away={game.is_chalk_only}>
    <Cushions plan={plan} shot={shot}/>
    <CornerMarks corners={plan.corners}/>
    if game.bump is some(bump) {
      <Mishap plan={plan} shot={shot} bumped={bump.cushion}/>
    }
  </g>
  <BallPiece
    at={shot.ball_at(game.rolled).at}
    is_pocketed={playback.is_over and shot.is_pocketed()}
  />
  if playback.phase is not :jumped and not playback.is_over {
    <Cue key={playback.takes} ball={shot.start} head_start={playback.head_start}/>
  }
}

view Cushions(plan: Plan, shot: Shot) {
  live touched = shot.contacts[..game.contacts_made].map(contact => contact.obstacle)

  for i, cushion in plan.cushions key i {
    <CushionPiece
      spine={shot.cushions[i]}
      fit={cushion.fit()}
      job={plan.jobs.cushions[i]}
      turn={F64(i) / F64(plan.cushions.size)}
      is_bumped={game.bump?.cushion == i}
      is_hit={@touched.has(:cushion(i))}
    />
  }
}
