// Whether a shot is complete. The judge sees only what the ball touched, and in what order.
import ./collision { Contact, Obstacle }

// `after` is how many cushions the ball had hit in the planned order when the shot went wrong.
pub type Verdict = complete | strayed(after: Int, into: Obstacle) | stopped_short(after: Int)

// The ball hit every cushion in the planned order, and touched nothing else.
pub spec fn is_as_planned(contacts: [Contact], cushion_count: Int) -> Bool {
  contacts.size == cushion_count
    and every i in 0..cushion_count { contacts[i].obstacle == :cushion(i) }
}

pub fn judge(contacts: [Contact], cushion_count: Size) -> Verdict {
  claim (result is :complete) == is_as_planned(contacts, cushion_count)

  // Nobody is told that a shot is complete if it touched a rail or a pocket, or anything twice.
  claim if result is :complete {
    every i in 0..contacts.size {
      contacts[i].obstacle is :cushion(_)
        and every earlier in 0..i { contacts[earlier].obstacle != contacts[i].obstacle }
    }
  }

  // A failed shot is blamed on the first thing that went wrong.
  claim if result is :strayed(after, into) {
    0 <= after < contacts.size
      and is_as_planned(contacts[..after], after)
      and into == contacts[after].obstacle
      and (after == cushion_count or into != :cushion(after))
  }

  claim if result is :stopped_short(after) {
    after < cushion_count and is_as_planned(contacts, after)
  }

  for index, contact in contacts {
    if index >= cushion_count or contact.obstacle != :cushion(index) {
      return :strayed(index, contact.obstacle)
    }
  }

  if contacts.size < cushion_count { :stopped_short(contacts.size) } else { :complete }
}
