// A position or a direction on the table, with y pointing down.
pub data Vector { x: F64 = 0.0, y: F64 = 0.0 }
pub Vector is vector

pub fn Vector.new(x: F64, y: F64) -> Vector { Vector { x, y } }

pub fn Vector.dot(self, other: Vector) -> F64 { @x * other.x + @y * other.y }
pub fn Vector.cross(self, other: Vector) -> F64 { @x * other.y - @y * other.x }
pub fn Vector.length(self) -> F64 { @dot(self).sqrt() }
pub fn Vector.distance_to(self, other: Vector) -> F64 { (other - self).length() }

// The same direction at a length of one. A vector of zero has no direction, and stays zero.
pub fn Vector.unit(self) -> Vector {
  length = @length()
  if length == 0.0 { self } else { self / length }
}

// A quarter turn clockwise, as it's seen on the screen.
pub fn Vector.perpendicular(self) -> Vector { Vector(-@y, @x) }

// The mirror image in a surface that faces along `normal`, which has a length of one.
pub fn Vector.reflected(self, normal: Vector) -> Vector { self - normal * (2.0 * @dot(normal)) }

expect Vector(3, 4).length() == 5.0
expect Vector(0, 0).unit() == Vector(0, 0)
expect Vector(3, 4).reflected(Vector(0, -1)) == Vector(3, -4)
