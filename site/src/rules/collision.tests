import random
import ./figures { pocket_centers }

fn eastward(x: F64, y: F64) -> Ball { Ball { at: Vector(x, y), heading: Vector(1, 0) } }

fn upright(x: F64) -> Segment { Segment(Vector(x, 180), Vector(x, 220)) }

fn is_near(a: Vector, b: Vector) -> Bool { a.distance_to(b) < 1e-9 }

test "on an empty table the ball comes back off the rail" {
  contact = next_contact(eastward(100, 200), [])
  expect contact.obstacle == :rail
  expect contact.ball == Ball { at: Vector(993, 200), heading: Vector(-1, 0), rolled: 893.0 }
}

test "the ball meets the nearest cushion ahead of it, wherever that is in the list" {
  contact =
    next_contact(eastward(100, 200), [upright(500), upright(50), upright(300), upright(400)])
  expect contact.obstacle == :cushion(2)
  expect contact.ball == Ball { at: Vector(289.5, 200), heading: Vector(-1, 0), rolled: 189.5 }
}

test "a cushion at 45 degrees turns the ball through a right angle, from either side" {
  cushions = [Segment(Vector(280, 180), Vector(320, 220))]
  expect is_near(next_contact(eastward(100, 200), cushions).ball.heading, Vector(0, 1))

  westward = Ball { at: Vector(600, 200), heading: Vector(-1, 0) }
  expect is_near(next_contact(westward, cushions).ball.heading, Vector(0, -1))
}

test "the ball has a width, and glances off a cushion's round end" {
  // The center passes 6.3 below the end, so it touches 8.4 short of it: a 3-4-5 triangle.
  contact = next_contact(eastward(100, 226.3), [upright(300)])
  expect contact.obstacle == :cushion(0)
  expect is_near(contact.ball.at, Vector(291.6, 226.3))
  expect is_near(contact.ball.heading, Vector(-0.28, 0.96))
  expect next_contact(eastward(100, 230.6), [upright(300)]).obstacle == :rail
}

test "a ball that starts against a cushion bounces off it or leaves it, and never goes through" {
  expect next_contact(eastward(295, 200), [upright(300)]).ball
    == Ball { at: Vector(295, 200), heading: Vector(-1, 0) }
  expect next_contact(eastward(305, 200), [upright(300)]).obstacle == :rail
}

test "a ball that's aimed at a pocket drops" {
  contact = next_contact(Ball { at: Vector(500, 200), heading: Vector(0, -1) }, [])
  expect contact.obstacle == :pocket and contact.ball.at == Vector(500, 14)
}

test "each of the six pockets takes a ball from the middle of the table" {
  pocket = each(pocket_centers)
  middle = Vector(500, 270)
  contact = next_contact(Ball { at: middle, heading: (pocket - middle).unit() }, [])
  expect contact.obstacle == :pocket
  expect contact.ball.at.distance_to(pocket).is_near(22.0, 1e-9)
}

test "a ball that only just reaches a pocket drops, and one that only just misses meets the rail" {
  // The pocket's edge crosses y = 7, where the ball touches the rail, 16.09 from its middle.
  north = Vector(0, -1)
  expect next_contact(Ball { at: Vector(516.05, 200), heading: north }, []).obstacle == :pocket
  expect next_contact(Ball { at: Vector(516.15, 200), heading: north }, []).obstacle == :rail
}

test "a cushion that's only just nearer than a rail or a pocket is met, and no further one is" {
  expect next_contact(eastward(100, 200), [upright(1003.49)]).obstacle == :cushion(0)
  expect next_contact(eastward(100, 200), [upright(1003.51)]).obstacle == :rail

  ball = Ball { at: Vector(500, 200), heading: Vector(0, -1) }
  expect next_contact(ball, [Segment(Vector(480, 3.51), Vector(520, 3.51))]).obstacle == :cushion(0)
  expect next_contact(ball, [Segment(Vector(480, 3.49), Vector(520, 3.49))]).obstacle == :pocket
}

// How far the ball could go in any direction without touching something, and what that thing is.
fn room_at(at: Vector, cushions: [Segment]) -> (F64, Obstacle) {
  var rooms: List<(F64, Obstacle)> = []
  for gap in [at.x, 1000.0 - at.x, at.y, 540.0 - at.y] { rooms.push((gap - 7.0, :rail)) }
  for pocket in pocket_centers { rooms.push((pocket.distance_to(at) - 22.0, :pocket)) }
  for i, cushion in cushions { rooms.push((cushion.distance_to(at) - 10.5, :cushion(i))) }
  rooms.min_by(room => room.0) else panic("there's always a rail")
}

// A slow model, which solves no equation. It rolls by as much room as it has, until it has none.
fn creep(ball: Ball, cushions: [Segment]) -> (Vector, Obstacle) {
  var at = ball.at
  loop {
    (room, obstacle) = room_at(at, cushions)
    if room < 1e-9 { return (at, obstacle) }
    at = at + ball.heading * room
  }
}

test "the next contact is the one that a creeping ball finds" (seed: u32) {
  var rng = random.new(seed)
  cushions = List.filled_by(rng.below(12), _ => {
    from = Vector(rng.float() * 1000.0, rng.float() * 540.0)
    Segment(from, from + Vector(rng.normal(), rng.normal()) * 25.0)
  })

  // Each ball is aimed near a pocket or a cushion's end, where two answers are close.
  for target in pocket_centers[..] + cushions.map(cushion => cushion.to) {
    at = Vector(rng.float() * 1000.0, rng.float() * 540.0)
    if room_at(at, cushions).0 < 0.001 { continue }
    ball = Ball { at, heading: (target + Vector(rng.normal(), rng.normal()) * 15.0 - at).unit() }
    contact = next_contact(ball, cushions)
    (end, obstacle) = creep(ball, cushions)
    expect contact.obstacle == obstacle and contact.ball.at.distance_to(end) < 1e-4
  }
}

test "each rail sends the ball back at the angle that it came in" {
  (heading, after) = each(
    (Vector(0.96, 0.28), Vector(-0.96, 0.28)),
    (Vector(-0.96, 0.28), Vector(0.96, 0.28)),
    (Vector(0.6, 0.8), Vector(0.6, -0.8)),
    (Vector(0.6, -0.8), Vector(0.6, 0.8)),
  )
  contact = next_contact(Ball { at: Vector(500, 270), heading }, [])
  expect contact.obstacle == :rail and is_near(contact.ball.heading, after)
}
