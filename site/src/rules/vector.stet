// A position or a movement in the plane. On the floor, x runs right and y runs toward the player.
pub data Vector { x: F64 = 0.0, y: F64 = 0.0 }
pub Vector is vector

pub fn Vector.new(x: F64, y: F64) -> Vector { Vector { x, y } }

pub fn Vector.at_angle(radians: F64) -> Vector { Vector(radians.cos(), radians.sin()) }

pub fn Vector.dot(self, other: Vector) -> F64 { @x * other.x + @y * other.y }

pub fn Vector.length(self) -> F64 { @dot(self).sqrt() }

pub fn Vector.distance_to(self, other: Vector) -> F64 { (other - self).length() }

pub fn Vector.toward(self, other: Vector, share: F64) -> Vector { self + (other - self) * share }

// A vector of zero has no direction of its own, so it's given the one toward the player.
pub fn Vector.direction(self) -> Vector {
  length = @length()
  if length == 0.0 { Vector(0.0, 1.0) } else { self / length }
}

pub fn Vector.limited_to(self, length: F64) -> Vector {
  if @length() > length { @direction() * length } else { self }
}

expect Vector(3.0, 4.0).distance_to(Vector(6.0, 8.0)) == 5.0
expect Vector(0.0, 8.0).limited_to(2.0) == Vector(0.0, 2.0)
expect Vector(1.0, 0.0).limited_to(2.0) == Vector(1.0, 0.0)
expect Vector {}.direction().length() == 1.0
