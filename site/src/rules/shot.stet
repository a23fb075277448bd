// One shot, from the strike until the ball stops. This file knows nothing of the drawing or the
// plan, so the ball's path can only come from the ball's bounces.
import ./collision { Ball, Contact, next_contact }
import ./segment { Segment }
import ./vector { Vector }

// A ball that's wedged between two things could rattle forever, so it stops after this many
// contacts more than there are cushions.
const spare_contacts = 200

// The table before the strike. The ball is hit just hard enough to roll for `range`.
pub data Setup { cushions: List<Segment>, ball: Ball, range: F64 }

// Only `roll` can make one. `rest` is the ball where it stopped. It keeps the cushions that it was
// played among, so that the page can draw those and no others.
pub type Shot {
  pub readonly cushions: List<Segment>,
  pub readonly start: Ball,
  pub readonly contacts: List<Contact>,
  pub readonly rest: Ball,
}
  // Each contact is the first thing in the ball's way after the one before.
  claim every i, contact in @contacts {
    identical(contact, next_contact(ball_after(@start, @contacts, i), @cushions))
  }
  claim are_in_order(@contacts)
  // By the time that the ball stops, it has made them all.
  claim every contact in @contacts { not (contact.ball.rolled > @rest.rolled) }

// The contacts are listed as they happen. Only a setup that isn't made of numbers can give a NaN.
spec fn are_in_order(contacts: [Contact]) -> Bool {
  every later in 0..contacts.size {
    contacts[later].ball.rolled.is_nan()
      or every earlier in 0..later { contacts[earlier].ball.rolled <= contacts[later].ball.rolled }
  }
}

// The ball as it sets off, after this many of the contacts.
spec fn ball_after(start: Ball, contacts: [Contact], count: Int) -> Ball {
  require 0 <= count <= contacts.size

  if count == 0 { start } else { contacts[count - 1].ball }
}

pub fn roll(setup: Setup) -> Shot {
  claim identical(result.start, setup.ball) and identical(result.cushions, setup.cushions)

  // No contact is left off the end, unless the ball has dropped or is wedged.
  spec last = ball_after(setup.ball, result.contacts, result.contacts.size)
  claim result.is_pocketed()
    or result.contacts.size == setup.cushions.size + 200
    or (next_contact(last, setup.cushions).ball.rolled > setup.range
      and identical(result.rest, last.advanced(setup.range - last.rolled)))

  // The ball touches nothing that's out of its range, and never comes back out of a pocket.
  claim every i, contact in result.contacts {
    not (contact.ball.rolled > setup.range)
      and (contact.obstacle != :pocket or i == result.contacts.size - 1)
  }

  // One that has dropped or is wedged stays where it last touched.
  claim if result.is_pocketed() or result.contacts.size == setup.cushions.size + 200 {
    identical(result.rest, last)
  }

  var contacts = List<Contact>(), ball = setup.ball
  while contacts.size < setup.cushions.size + spare_contacts {
    contact = next_contact(ball, setup.cushions)
    if contact.ball.rolled > setup.range {
      ball = ball.advanced(setup.range - ball.rolled)
      break
    }

    contacts.push(contact)
    ball = contact.ball
    if contact.obstacle is :pocket { break }
  }

  Shot { cushions: setup.cushions, start: setup.ball, contacts, rest: ball }
}

pub fn Shot.is_pocketed(self) -> Bool {
  claim result == (@contacts.size > 0 and @contacts[@contacts.size - 1].obstacle == :pocket)

  @contacts.last()?.obstacle == :pocket
}

// The contacts that the ball has made by the time it has rolled this far.
pub fn Shot.contacts_by(self, rolled: F64) -> List<Contact> {
  // They're the first so many, which lets the page go by their count.
  claim result.size <= @contacts.size and identical(result, @contacts[..result.size])
  claim every i, contact in @contacts { (i < result.size) == (contact.ball.rolled <= rolled) }

  @contacts.filter(contact => contact.ball.rolled <= rolled)
}

pub fn Shot.ball_at(self, rolled: F64) -> Ball {
  // Until it stops, the ball is on the straight line from its latest contact.
  spec from = ball_after(@start, @contacts, @contacts_by(rolled).size)
  claim identical(
    result.at,
    if rolled >= @rest.rolled { @rest.at } else { from.at + from.heading * (rolled - from.rolled) },
  )

  if rolled >= @rest.rolled { return @rest }
  latest = @contacts_by(rolled).last()?.ball else @start
  latest.advanced(rolled - latest.rolled)
}

// Where the ball has been by the time it has rolled this far.
pub fn Shot.path(self, rolled: F64) -> List<Vector> {
  // It starts where the ball did, and ends where the ball is.
  claim 2 <= result.size <= @contacts.size + 2
  claim identical(result[0], @start.at)
  claim identical(result[result.size - 1], @ball_at(rolled).at)

  // Between those it has the contacts, in order: each one that's been made, and none that hasn't.
  claim every i in 1..result.size - 1 { identical(result[i], @contacts[i - 1].ball.at) }
  claim every i, contact in @contacts { (i < result.size - 2) == (contact.ball.rolled <= rolled) }

  [@start.at] + @contacts_by(rolled).map(contact => contact.ball.at) + [@ball_at(rolled).at]
}
