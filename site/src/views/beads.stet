// The list of what the ball has touched.
import ../game
import ../rules/shot { Shot }
import ../rules/verdict { judge }
import ../wording

// A ball that has gone astray may touch hundreds of things, so only the first few are listed.
const most_strays_listed = 8

// A bead for each contact so far, and then an empty one for each cushion that's still to come.
pub view Beads(shot: Shot, cushion_count: Size) {
  live made = shot.contacts[..game.contacts_made].list()
  live in_order = if judge(@made, cushion_count) is :strayed(after, _) { after } else { @made.size }
  live listed = min(@made.size, @in_order + most_strays_listed)

  <ol
    class="beads of-figure"
    class.many={cushion_count > 30}
    aria-label="What the ball has touched"
  >
    for i in 0..@listed {
      <li class={if i < @in_order { "planned" } else { "stray" }}>
        {wording.label(@made[i].obstacle)}
      </li>
    }
    if @listed < @made.size { <li class="more">"and {@made.size - @listed} more"</li> }
    if @in_order == @made.size {
      for i in @in_order..cushion_count { <li class="to-come" aria-hidden="true">"{i + 1}"</li> }
    }
  </ol>
}
