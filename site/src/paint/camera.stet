// The perspective between the floor, which is measured in cells, and the picture. The picture has
// its own units, whatever size the canvas is.
import ../rules/vector { Vector }

pub const width = 1000.0
pub const height = 640.0

const eye = Vector(64.0, 360.0)
const eye_height = 220.0
const focal_length = 2230.0
const horizon = -1160.0

// The camera looks down, so upright things look shorter than they are.
const uprightness = 0.85

// How wide a cell looks at a place on the floor.
pub fn scale_at(point: Vector) -> F64 { focal_length / (eye.y - point.y) }

// How deep a circle on the floor looks, as a share of its width.
pub fn squash_at(point: Vector) -> F64 { eye_height / (eye.y - point.y) }

pub fn project(point: Vector, above: F64 = 0.0) -> Vector {
  from_eye = Vector(point.x - eye.x, eye_height - above * uprightness)
  Vector(width / 2.0, horizon) + from_eye * scale_at(point)
}

// The place on the floor that's seen at a point of the picture.
pub fn floor_under(pixel: Vector) -> Vector {
  scale = (pixel.y - horizon) / eye_height
  Vector(eye.x + (pixel.x - width / 2.0) / scale, eye.y - focal_length / scale)
}

test "a place on the floor is found under its own picture" (column: u8, row: u8) {
  point = Vector(F64(column), F64(row))
  expect floor_under(project(point)).distance_to(point) < 0.001
}
