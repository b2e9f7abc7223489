// The springy floor: the wave equation on a grid, with the boards nailed down at walls and pillars.
// Echoes, shadows and focusing aren't written anywhere. They all follow from that.
import ./room { Room, columns, rows }
import ./vector { Vector }

pub const steps_per_second = 120

// In cells for each step. The simulation blows up above 0.86.
const wave_speed = 0.65

// The share of its speed that a board keeps from one step to the next.
const springiness = 0.992

// The width of the weight's dent, in cells. A narrower one would show the grid's corners.
const dent_width = 2.0

// This makes a jolt twenty cells from the weight about equal to the thump's force.
const jolt_per_speed = 27.0

// How fast the floor is jumping at one place, and which way it throws things. The lean has a length
// of 1 in a wave that's passing by, and of 0 where two equal waves meet head on.
pub data Jolt { strength: F64, lean: Vector = Vector {} }

// Each list has a number for each cell, row by row.
pub type Floor {
  // This is 1 for a board that's free to move, and 0 under a wall or a pillar.
  freedom: List<F64>,
  pub readonly heights: List<F64>,
  speeds: List<F64>,
}
  claim @freedom.size == @heights.size == @speeds.size == columns * rows

pub fn Floor.new(plan: Room) -> Floor {
  Floor {
    freedom: List.filled_by(columns * rows, cell => {
      if plan.has_boards_at(position_of(cell)) { 1.0 } else { 0.0 }
    }),
    heights: flat(),
    speeds: flat(),
  }
}

pub fn flat() -> List<F64> { List.filled(columns * rows, 0.0) }

fn position_of(cell: Int) -> Vector { Vector(F64(cell % columns), F64(cell / columns)) }

pub fn Floor.dent(edit self, center: Vector, depth: F64) {
  for cell, edit height in @heights {
    widths = position_of(cell).distance_to(center) / dent_width
    if widths < 5.0 {
      height -= depth * (-widths * widths / 2.0).exp() * @freedom[cell]
    }
  }
}

pub fn Floor.step(edit self) { vibrate(edit @heights, edit @speeds, @freedom) }

// Checking the sizes once here spares this hot loop a check for each cell.
fn vibrate(edit heights: [F64], edit speeds: [F64], freedom: [F64]) {
  require heights.size == speeds.size == freedom.size == rows * columns

  stiffness = wave_speed * wave_speed
  for cell in columns + 1..(rows - 1) * columns - 1 {
    speeds[cell] = (speeds[cell] + stiffness * sag(heights, cell)) * springiness * freedom[cell]
  }

  for cell in 0..rows * columns { heights[cell] += speeds[cell] }
}

// How far a cell is below its neighbors. Counting the diagonal ones keeps the ripples round.
fn sag(heights: [F64], cell: Int) -> F64 {
  require heights.size == rows * columns and columns < cell < (rows - 1) * columns - 1

  (behind, ahead) = (cell - columns, cell + columns)
  sides = heights[cell - 1] + heights[cell + 1] + heights[behind] + heights[ahead]
  corners = heights[behind - 1] + heights[behind + 1] + heights[ahead - 1] + heights[ahead + 1]
  (4.0 * sides + corners - 20.0 * heights[cell]) / 6.0
}

// Shrinks every ripple to this share of its size.
pub fn Floor.muffle(edit self, share: F64) {
  for edit height in @heights { height *= share }
  for edit speed in @speeds { speed *= share }
}

pub fn Floor.stop(edit self) {
  claim @is_still()

  @heights.fill(0.0)
  @speeds.fill(0.0)
}

pub spec fn Floor.is_still(self) -> Bool {
  (every height in @heights { height == 0.0 }) and (every speed in @speeds { speed == 0.0 })
}

// While the boards are gathering speed they only carry what's on them. They throw it as they begin
// to slow, so that's the only time at which a jolt has any strength.
pub fn Floor.jolt_at(self, point: Vector) -> Jolt {
  claim never panics
  claim if @is_still() { result.strength == 0.0 }

  // A faint ripple never counts as a strong one.
  claim result.strength == 0.0 or result.strength == @speed_at(point) * 27.0

  speed = @speed_at(point)
  is_slowing = blend(point, cell => sag(@heights, cell)) < 0.0
  if not (speed > 0.0 and is_slowing) { return Jolt { strength: 0.0 } }

  // A rising wave travels down its own slope. Doubling that lets a fan of waves push as one does.
  lean = @slope_at(point) * (-2.0 * wave_speed / speed)
  Jolt { strength: speed * jolt_per_speed, lean: lean.limited_to(1.0) }
}

// Raises each cell's record to the strength with which it's rising now.
pub fn Floor.record_strongest(self, edit records: [F64]) {
  require records.size == columns * rows

  for cell, speed in @speeds {
    if speed * jolt_per_speed > records[cell] { records[cell] = speed * jolt_per_speed }
  }
}

fn Floor.slope_at(self, point: Vector) -> Vector {
  (across, ahead) = (Vector(0.5, 0.0), Vector(0.0, 0.5))
  Vector(
    @height_at(point + across) - @height_at(point - across),
    @height_at(point + ahead) - @height_at(point - ahead),
  )
}

// Upward speeds are positive.
pub fn Floor.speed_at(self, point: Vector) -> F64 { sample(@speeds, point) }

pub fn Floor.height_at(self, point: Vector) -> F64 { sample(@heights, point) }

// Reads a list that has a number for each cell, at a point that may be between cells.
pub fn sample(cells: [F64], point: Vector) -> F64 {
  require cells.size == columns * rows
  claim if every value in cells { value == 0.0 } { not (result > 0.0) }

  blend(point, cell => cells[cell])
}

// The grid's outermost cells are always wall, so a point beyond them reads as they do.
fn blend(point: Vector, value_of: fn(Int) -> F64) -> F64 {
  column = point.x.floor().to_int_clamped(1, columns - 3)
  row = point.y.floor().to_int_clamped(1, rows - 3)
  across = (point.x - F64(column)).clamp(0.0, 1.0)
  ahead = (point.y - F64(row)).clamp(0.0, 1.0)
  cell = row * columns + column
  back = value_of(cell) * (1.0 - across) + value_of(cell + 1) * across
  front = value_of(cell + columns) * (1.0 - across) + value_of(cell + columns + 1) * across
  back * (1.0 - ahead) + front * ahead
}
