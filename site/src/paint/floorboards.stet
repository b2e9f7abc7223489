// The floorboards, bent and lit by the waves that run through them.
import browser
import ../rules/floor { Floor }
import ../rules/room { columns, rows }
import ../rules/vector { Vector }
import ./brush { Pen }
import ./camera
import ./wash { Tint }

const board_width = 4
const board_length = 26

// How high the floor is drawn at a point, in cells. Large waves are flattened more than small ones.
pub fn rise_at(boards: Floor, point: Vector) -> F64 {
  height = boards.height_at(point)
  3.6 * height / (height.abs() + 7.0)
}

pub fn paint(pen: Pen, boards: Floor) {
  for row in 0..rows by board_width {
    stagger = row * 11 / board_width % board_length
    for start in -stagger..columns by board_length {
      (left, right) = (max(start, 0), min(start + board_length, columns))
      back = edge(boards, row, left, right)
      front = edge(boards, row + board_width, left, right)
      tone = brush.scatter(row * 131 + start)
      wood = "hsl({27.0 + 5.0 * tone} 47% {45.0 + 7.0 * tone}%)"
      brush.polygon(pen, back + front.reversed(), wood)
      pen.close_path()
      brush.stroke(pen, "#7b4d28", 1.2)
    }
  }
}

fn edge(boards: Floor, row: Int, left: Int, right: Int) -> List<Vector> {
  require 0 <= left <= right <= columns

  List.filled_by(right - left + 1, offset => {
    point = Vector(F64(left + offset), F64(row))
    camera.project(point, above: rise_at(boards, point))
  })
}

// A slope that faces the windows catches the light, and so does a crest.
pub fn paint_light(pen: Pen, sheet: OffscreenCanvas, boards: Floor) {
  toward_light = Vector(-0.3, -0.7)
  wash.mix(sheet, point => {
    height = boards.height_at(point)
    light = 0.35 * height + 0.8 * (height - boards.height_at(point + toward_light))
    opacity = 0.9 * light.abs() / (light.abs() + 1.0)
    if light > 0.0 {
      Tint { red: 255, green: 238, blue: 196, opacity }
    } else {
      Tint { red: 58, green: 24, blue: 16, opacity }
    }
  })

  wash.lay(pen, sheet)
}
