import ./collision { Ball }
import ./vector { Vector }

fn of_three(obstacles: [Obstacle]) -> Verdict {
  ball = Ball { at: Vector {}, heading: Vector(1, 0) }
  judge(obstacles.map(obstacle => Contact { obstacle, ball }), 3)
}

expect of_three([:cushion(0), :cushion(1), :cushion(2)]) == :complete
expect of_three([:cushion(0), :cushion(1)]) == :stopped_short(2)
expect of_three([]) == :stopped_short(0)
expect of_three([:cushion(0), :cushion(2), :cushion(1)]) == :strayed(1, :cushion(2))
expect of_three([:cushion(0), :cushion(0), :cushion(1), :cushion(2)]) == :strayed(1, :cushion(0))
expect of_three([:rail, :cushion(0), :cushion(1), :cushion(2)]) == :strayed(0, :rail)
expect of_three([:cushion(0), :cushion(1), :cushion(2), :pocket]) == :strayed(3, :pocket)
expect judge([], 0) == :complete
