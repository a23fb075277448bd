// How the shot is going, and how it's called.
import ../game
import ../hand
import ../playback
import ../rules/outcome { Outcome }
import ../rules/plan { Plan }
import ../rules/shot { Shot }
import ../rules/verdict { judge }
import ../wording

pub view Scoreboard() {
  <section role="status">
    if hand.sketch is some(sketch) {
      (title, advice) = wording.while_drawing(sketch)
      <Call title={title}>{advice}</Call>
    } else if game.plan is some(plan) and game.shot is some(shot) {
      <Commentary shot={shot} plan={plan}/>
    } else if not game.drawing.figure.is_empty() {
      <Call title="No shot in that">"Try a larger figure, in the middle of the cloth."</Call>
    } else {
      <Call title="The table is yours">"Draw a star, or sign your name."</Call>
    }
  </section>
}

type Tone = plain | good | mixed | bad

table tone_of(outcome: Outcome) -> Tone {
  :clean      => :good
  :crooked    => :mixed
  :incomplete => :bad
}

view Call(title: Str, tone: Tone = :plain, children: view()) {
  <div class="call {tone.name}">
    <h2>{title}</h2>
    <p>children()</p>
  </div>
}

// A shot isn't called until the ball has stopped, since it may yet touch something.
view Commentary(shot: Shot, plan: Plan) {
  live verdict = judge(shot.contacts, plan.cushions.size)
  live outcome = Outcome.of(shot, plan)

  if playback.is_over {
    <Call title={wording.headline(@outcome)} tone={tone_of(@outcome)}>
      {wording.explanation(@verdict, plan.cushions.size)}
      if @outcome is :crooked { " The bump bent the line." }
    </Call>
  } else if playback.phase is :struck(_) | :jumped {
    <Call title={if playback.phase is :jumped { "Paused" } else { "Rolling" }}>
      "The shot is called when the ball stops."
    </Call>
  } else if game.is_open_until_strike {
    <Call title="Lining up">"Not finished? Draw again now to add to it."</Call>
  } else {
    <Call title="Lining up">"{plan.cushions.size.with_noun("cushion")}, and one ball."</Call>
  }
}
