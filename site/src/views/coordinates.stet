// Points as SVG's attributes take them, to a tenth of a unit.
import ../rules/vector { Vector }

// One point, for a path or a transform.
pub fn rounded(point: Vector, between: Str = " ") -> Text {
  "{point.x.to_fixed(1)}{between}{point.y.to_fixed(1)}"
}

// The points of a polyline.
pub fn listed(points: [Vector]) -> Text {
  points.map(point => rounded(point, between: ",")).join(" ")
}

expect rounded(Vector(1.26, 30)) == "1.3 30.0"
expect listed([Vector(1.26, 30), Vector(4, 5.04)]) == "1.3,30.0 4.0,5.0"
