// The shape of a room. Lengths are in cells, which are the squares that the floor is simulated on.
import math { tau }
import ./vector { Vector }

// Every room fits in a grid of this size.
pub const columns = 128
pub const rows = 80

pub data Pillar { center: Vector, radius: F64 }

// The outline's corners go clockwise as seen from above. A curved wall is many short straight ones.
pub data Room { outline: List<Vector>, pillars: List<Pillar> = [] } where outline.size >= 3

// How far a point is from the nearest wall or pillar, and which way leads from that to open floor.
// The distance is negative for a point that's outside the room or inside a pillar.
pub data Clearance { distance: F64, away: Vector }

pub fn Room.clearance(self, point: Vector) -> Clearance {
  claim never panics

  var nearest = @wall_clearance(point)
  for pillar in @pillars {
    distance = point.distance_to(pillar.center) - pillar.radius
    if distance < nearest.distance {
      nearest = Clearance { distance, away: (point - pillar.center).direction() }
    }
  }

  nearest
}

fn Room.wall_clearance(self, point: Vector) -> Clearance {
  var offset = point - @outline[0]
  for index in 0..@outline.size {
    from_wall = point - @wall(index).nearest_to(point)
    if from_wall.length() < offset.length() { offset = from_wall }
  }

  side = if @surrounds(point) { 1.0 } else { -1.0 }
  Clearance { distance: offset.length() * side, away: offset.direction() * side }
}

pub fn Room.has_boards_at(self, point: Vector) -> Bool {
  @surrounds(point) and @pillars.all(pillar => point.distance_to(pillar.center) > pillar.radius)
}

// A point is inside if a line from it to the right crosses an odd number of walls.
fn Room.surrounds(self, point: Vector) -> Bool {
  var is_inside = false
  for index in 0..@outline.size {
    Wall { from, to } = @wall(index)
    if (from.y > point.y) == (to.y > point.y) { continue }
    crossing = from.toward(to, (point.y - from.y) / (to.y - from.y))
    if crossing.x > point.x { is_inside = not is_inside }
  }

  is_inside
}

pub data Wall { from: Vector, to: Vector }

pub fn Room.wall(self, index: Int) -> Wall {
  require 0 <= index < @outline.size

  Wall { from: @outline[index], to: @outline[(index + 1) % @outline.size] }
}

fn Wall.nearest_to(self, point: Vector) -> Vector {
  along = @to - @from
  @from.toward(@to, ((point - @from).dot(along) / along.dot(along)).clamp(0.0, 1.0))
}

pub fn rectangle(left: F64, back: F64, right: F64, front: F64) -> List<Vector> {
  [Vector(left, back), Vector(right, back), Vector(right, front), Vector(left, front)]
}

pub fn oval(center: Vector, half_width: F64, half_depth: F64) -> List<Vector> {
  corners = 64
  List.filled_by(corners, index => {
    around = Vector.at_angle(tau * F64(index) / F64(corners))
    center + Vector(around.x * half_width, around.y * half_depth)
  })
}
