// One shot, from the strike until the ball stops. This file knows nothing of the drawing or the
// plan, so a chalk line can only come from the ball's bounces.
import ./collision { Ball, Contact, next_contact }
import ./segment { Segment }
import ./vector { Vector }

// A ball that's wedged between two things could rattle forever, so it stops after this many
// contacts more than there are cushions.
const spare_contacts = 200

// The table before the strike. The ball is hit just hard enough to roll for `range`.
pub data Setup { cushions: List<Segment>, ball: Ball, range: F64 }

// Only `roll` can make one. `rest` is the ball where it stopped.
pub type Shot {
  pub readonly start: Ball,
  pub readonly contacts: List<Contact>,
  pub readonly rest: Ball,
}

// The ball as it sets off, after this many of the contacts.
spec fn ball_after(start: Ball, contacts: [Contact], count: Int) -> Ball {
  require 0 <= count <= contacts.size

  if count == 0 { start } else { contacts[count - 1].ball }
}

pub fn roll(setup: Setup) -> Shot {
  claim identical(result.start, setup.ball)

  // Each contact is the first thing in the ball's way after the one before.
  claim every i in 0..result.contacts.size {
    identical(
      result.contacts[i],
      next_contact(ball_after(setup.ball, result.contacts, i), setup.cushions),
    )
  }

  // No contact is left off the end, unless the ball has dropped or is wedged.
  spec last = ball_after(setup.ball, result.contacts, result.contacts.size)
  claim result.is_pocketed()
    or result.contacts.size == setup.cushions.size + spare_contacts
    or (next_contact(last, setup.cushions).ball.rolled > setup.range
      and identical(result.rest, last.advanced(setup.range - last.rolled)))

  var contacts = List<Contact>(), ball = setup.ball
  while contacts.size < setup.cushions.size + spare_contacts {
    contact = next_contact(ball, setup.cushions)
    if contact.ball.rolled > setup.range {
      ball = ball.advanced(setup.range - ball.rolled)
      break
    }

    contacts.push(contact)
    ball = contact.ball
    if contact.obstacle is :pocket { break }
  }

  Shot { start: setup.ball, contacts, rest: ball }
}

pub fn Shot.is_pocketed(self) -> Bool { @contacts.last()?.obstacle == :pocket }

// The contacts that the ball has made by the time it has rolled this far.
pub fn Shot.contacts_by(self, rolled: F64) -> List<Contact> {
  @contacts.filter(contact => contact.ball.rolled <= rolled)
}

pub fn Shot.ball_at(self, rolled: F64) -> Ball {
  if rolled >= @rest.rolled { return @rest }
  latest = @contacts_by(rolled).last()?.ball else @start
  latest.advanced(rolled - latest.rolled)
}

// The chalk that the ball has left by the time it has rolled this far.
pub fn Shot.chalk(self, rolled: F64) -> List<Vector> {
  // Between its two ends, the line only bends where the ball touched something.
  claim every i in 1..result.size - 1 {
    any contact in @contacts { identical(result[i], contact.ball.at) }
  }

  // It starts where the ball did, and goes through every contact that's been made.
  claim identical(result[0], @start.at)
  claim every contact in @contacts {
    if contact.ball.rolled <= rolled {
      any point in result { identical(point, contact.ball.at) }
    }
  }

  [@start.at] + @contacts_by(rolled).map(contact => contact.ball.at) + [@ball_at(rolled).at]
}
