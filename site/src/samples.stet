// Figures to try. Each is a scribble like any other, and gets no help from the planner.
import math { pi, tau }
import ./rules/scribble { Scribble }
import ./rules/segment { runs_through }
import ./rules/vector { Vector }

pub table Sample | label: Str {
  hello          | "Hello"
  star           | "Star"
  heart          | "Heart"
  house          | "House"
  cat            | "Cat"
  rosette        | "Rosette"
}

const center = Vector(500, 270)

pub fn Sample.scribble(self) -> Scribble {
  Scribble.through(match self {
    :hello => rounded(rounded(rounded(points(hello))))
    :star => List.filled_by(6, i => around(tau * (0.4 + F64(i) * 0.4), 240.0) + Vector(0, 22))
    :heart => List.filled_by(121, i => on_heart(pi + tau * F64(i) / 120.0))
    :house => points(house)
    :cat => points(cat)
    :rosette => List.filled_by(18, i => around(tau * F64(i) * 7.0 / 17.0, 232.0))
  })
}

// A point that's written twice stays sharp when the line is rounded.
const hello = [
  (70, 380), (170, 290), (250, 130), (225, 50), (170, 110), (150, 390), (150, 390), (195, 270),
  (265, 250), (260, 380), (330, 385), (420, 300), (395, 235), (340, 280), (365, 395), (460, 375),
  (560, 160), (535, 45), (480, 130), (495, 390), (590, 385), (695, 160), (670, 45), (615, 130),
  (630, 390), (710, 385), (755, 255), (850, 245), (860, 370), (770, 400), (735, 320), (810, 275),
  (940, 260), (940, 260), (900, 450), (560, 440), (190, 480),
]

// The old puzzle of a house in one stroke. It meets each corner twice, so some have to move.
const house = [
  (370, 480), (370, 220), (500, 55), (630, 220), (370, 220), (630, 480), (630, 220), (370, 480),
  (630, 480),
]

const cat = [
  (350, 490), (330, 400), (380, 245), (330, 200), (320, 130), (335, 45), (390, 100), (450, 100),
  (505, 45), (520, 130), (510, 200), (470, 245), (550, 330), (580, 440), (645, 425), (670, 360),
  (635, 280), (670, 210), (720, 230), (695, 285), (730, 360), (690, 470), (580, 495), (350, 490),
]

fn points(pairs: [(Int, Int)]) -> List<Vector> { pairs.map(((x, y)) => Vector(F64(x), F64(y))) }

// The angle is clockwise from straight up.
fn around(angle: F64, radius: F64) -> Vector { center + Vector(angle.sin(), -angle.cos()) * radius }

fn on_heart(t: F64) -> Vector {
  up = 13.0 * t.cos() - 5.0 * (2.0 * t).cos() - 2.0 * (3.0 * t).cos() - (4.0 * t).cos()
  center + Vector(16.0 * t.sin().powi(3), -up - 2.5) * 15.0
}

// Cuts off each corner, which makes a smooth curve after a few times.
fn rounded(line: [Vector]) -> List<Vector> {
  cuts = runs_through(line)
    .flat_map(run => [run.from * 0.75 + run.to * 0.25, run.from * 0.25 + run.to * 0.75])
  [line[0]] + cuts + [line[line.size - 1]]
}
