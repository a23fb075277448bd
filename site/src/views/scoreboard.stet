// How the shot is going, and what the ball has touched.
import ../game
import ../hand
import ../playback
import ../rules/shot { Shot }
import ../rules/verdict { judge }
import ../wording

pub view Scoreboard() {
  <section aria-label="The shot">
    <div class="scoreboard" role="status">
      if hand.sketch is some(sketch) {
        if sketch.is_out_of_chalk() {
          <Call title="Out of chalk">
            "That's as much as one shot can hold. Let go to play it."
          </Call>
        } else {
          <Call title="Drawing">"Let go, and the cushions will be set out."</Call>
        }
      } else if game.plan is some(plan) and game.shot is some(shot) {
        <Commentary shot={shot} cushion_count={plan.cushions.size}/>
      } else {
        <Call title="The table is yours">"Draw a star, or sign your name."</Call>
      }
    </div>
    if hand.sketch is none and game.plan is some(plan) and game.shot is some(shot) {
      <Contacts shot={shot} cushion_count={plan.cushions.size}/>
    }
  </section>
}

type Tone = plain | good | bad

view Call(title: Str, tone: Tone = :plain, children: view()) {
  <div class="call {tone.name}">
    <h2>{title}</h2>
    <p>children()</p>
  </div>
}

// A shot isn't called until the ball has stopped, since it may yet touch something.
view Commentary(shot: Shot, cushion_count: Size) {
  live verdict = judge(shot.contacts, cushion_count)

  if playback.is_over {
    <Call
      title={wording.headline(@verdict)}
      tone={if @verdict is :complete { :good } else { :bad }}
    >
      {wording.explanation(@verdict, cushion_count)}
    </Call>
  } else if playback.phase == :lining_up {
    <Call title="Lining up">"{cushion_count.with_noun("cushion")}, and one ball."</Call>
  } else {
    <Call title={if playback.phase == :rolling { "Rolling" } else { "Paused" }}>
      "The shot is called when the ball stops."
    </Call>
  }
}

// A ball that has gone astray may touch hundreds of things, so only the first few are listed.
const most_strays_listed = 8

// A bead for each contact so far, and then an empty one for each cushion that's still to come.
view Contacts(shot: Shot, cushion_count: Size) {
  live made = shot.contacts[..game.contacts_made].list()
  live in_order = if judge(@made, cushion_count) is :strayed(after, _) { after } else { @made.size }
  live listed = min(@made.size, @in_order + most_strays_listed)

  <ol class="beads" class.many={cushion_count > 30} aria-label="What the ball has touched">
    for i in 0..@listed {
      <li class={if i < @in_order { "planned" } else { "stray" }}>
        {wording.label(@made[i].obstacle)}
      </li>
    }
    if @listed < @made.size { <li class="more">"and {@made.size - @listed} more"</li> }
    if @in_order == @made.size {
      for i in @in_order..cushion_count { <li class="to-come" aria-hidden="true">"{i + 1}"</li> }
    }
  </ol>
}
