fn eastward(x: F64, y: F64) -> Ball { Ball { at: Vector(x, y), heading: Vector(1, 0) } }

fn upright(x: F64) -> Segment { Segment(Vector(x, 180), Vector(x, 220)) }

fn is_near(a: Vector, b: Vector) -> Bool { a.distance_to(b) < 1e-9 }

test "on an empty table the ball comes back off the rail" {
  contact = next_contact(eastward(100, 200), [])
  expect contact.obstacle == :rail
  expect contact.ball == Ball { at: Vector(993, 200), heading: Vector(-1, 0), rolled: 893.0 }
}

test "the ball meets the nearest cushion ahead of it, wherever that is in the list" {
  contact =
    next_contact(eastward(100, 200), [upright(500), upright(50), upright(300), upright(400)])
  expect contact.obstacle == :cushion(2)
  expect contact.ball == Ball { at: Vector(289.5, 200), heading: Vector(-1, 0), rolled: 189.5 }
}

test "a cushion at 45 degrees turns the ball through a right angle, from either side" {
  cushions = [Segment(Vector(280, 180), Vector(320, 220))]
  expect is_near(next_contact(eastward(100, 200), cushions).ball.heading, Vector(0, 1))

  westward = Ball { at: Vector(600, 200), heading: Vector(-1, 0) }
  expect is_near(next_contact(westward, cushions).ball.heading, Vector(0, -1))
}

test "the ball has a width, and glances off a cushion's round end" {
  // The center passes 6.3 below the end, so it touches 8.4 short of it: a 3-4-5 triangle.
  contact = next_contact(eastward(100, 226.3), [upright(300)])
  expect contact.obstacle == :cushion(0)
  expect is_near(contact.ball.at, Vector(291.6, 226.3))
  expect is_near(contact.ball.heading, Vector(-0.28, 0.96))
  expect next_contact(eastward(100, 230.6), [upright(300)]).obstacle == :rail
}

test "a ball that starts against a cushion bounces off it or leaves it, and never goes through" {
  expect next_contact(eastward(295, 200), [upright(300)]).ball
    == Ball { at: Vector(295, 200), heading: Vector(-1, 0) }
  expect next_contact(eastward(305, 200), [upright(300)]).obstacle == :rail
}

test "a ball that's aimed at a pocket drops" {
  contact = next_contact(Ball { at: Vector(500, 200), heading: Vector(0, -1) }, [])
  expect contact.obstacle == :pocket and contact.ball.at == Vector(500, 14)
}
