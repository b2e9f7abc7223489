// What a puzzle is made of.
import ./cup { Kind }
import ./room { Room, columns, rows }
import ./vector { Vector }

pub const least_force = 10
pub const most_force = 100
pub type Force = Int where least_force <= it <= most_force

pub type Column = Int where 0 <= it < columns
pub type Row = Int where 0 <= it < rows

// The weight is aimed at a whole cell, so that the keys can make any thump that a pointer can.
pub data Spot { column: Column, row: Row }

// A place that's off the grid gives the nearest spot on it.
pub fn Spot.new(column: Int, row: Int) -> Spot {
  Spot { column: column.clamp(0, columns - 1), row: row.clamp(0, rows - 1) }
}

pub fn Spot.nearest(point: Vector) -> Spot {
  Spot(point.x.round().to_int_clamped(), point.y.round().to_int_clamped())
}

pub fn Spot.center(self) -> Vector { Vector(F64(@column), F64(@row)) }

pub data Thump { spot: Spot, force: Force }

pub fn Thump.new(column: Int, row: Int, force: Force) -> Thump {
  Thump { spot: Spot(column, row), force }
}

// A rectangle of spots, including its edges.
pub data Zone { left: Column, back: Row, right: Column, front: Row }

pub const everywhere = Zone { left: 0, back: 0, right: columns - 1, front: rows - 1 }

pub fn Zone.has(self, spot: Spot) -> Bool {
  @left <= spot.column <= @right and @back <= spot.row <= @front
}

pub data Level {
  name: Text = "",
  advice: Text = "",
  room: Room,
  // Where the crane can land the weight.
  reach: Zone = everywhere,
  cups: List<(Kind, Vector)>,
  saucers: List<Vector>,
  // Where the weight is aimed as the level begins.
  opening: Thump = Thump(64, 68, 25),
  // One way to serve every cup without spilling. Its length is the level's par.
  solution: List<Thump> = [],
}

pub fn Level.par(self) -> Int { @solution.size }
