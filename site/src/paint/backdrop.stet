// The building site behind the café, in the picture's units.
import browser
import ../rules/vector { Vector }
import ./brush { Pen }
import ./camera { height, width }

const skyline = 250.0

pub fn paint(pen: Pen) {
  paint_fade(pen, 0.0, skyline, "#7db7c4", "#fbe3bd")
  brush.trace_oval(pen, Vector(215.0, 92.0), 34.0, 34.0)
  brush.stroke(pen, "rgb(255 246 214 / 0.3)", 26.0)
  brush.fill(pen, "#fff6d6")
  for tower in 0..17 { paint_tower(pen, tower) }
  paint_scaffold(pen, -10.0, 5)
  paint_scaffold(pen, 850.0, 6)
  paint_fade(pen, skyline, height, "#8d8574", "#3d4446")
  paint_hoarding(pen)
  for stone in 0..140 {
    center = Vector(brush.scatter(stone) * width, 265.0 + brush.scatter(stone + 500) * 375.0)
    size = 1.5 + 3.0 * brush.scatter(stone + 900)
    brush.trace_oval(pen, center, size, size * 0.55)
    brush.fill(pen, "rgb(255 240 215 / 0.13)")
  }

  paint_cone(pen, Vector(42.0, 318.0))
  paint_cone(pen, Vector(962.0, 345.0))
}

fn paint_fade(pen: Pen, top: F64, bottom: F64, top_color: Str, bottom_color: Str) {
  fade = pen.create_linear_gradient(0, top, 0, bottom)
  fade.add_color_stop(0, top_color)
  fade.add_color_stop(1, bottom_color)
  pen.fill_style = fade
  pen.fill_rect(0, top, width, bottom - top + 1.0)
}

fn paint_tower(pen: Pen, index: Size) {
  left = F64(index) * 60.0 - 10.0
  top = 72.0 + 100.0 * brush.scatter(index + 40)
  brush.block(pen, left, top, 54.0, skyline - top, "rgb(96 134 150 / 0.4)")
  for pane in 0..18 {
    (x, y) = (left + 8.0 + F64(pane % 3) * 15.0, top + 9.0 + F64(pane / 3) * 16.0)
    brush.block(pen, x, y, 8.0, 8.0, "rgb(255 246 214 / 0.35)")
  }
}

fn paint_scaffold(pen: Pen, left: F64, stories: Size) {
  for bay in 0..4 * stories {
    corner = Vector(left + F64(bay % 4) * 40.0, skyline - F64(bay / 4 + 1) * 29.0)
    brush.trace_line(pen, [corner, corner + Vector(40.0, 29.0)])
    pen.rect(corner.x, corner.y, 40, 29)
    brush.stroke(pen, "#a8705a", 1.8)
  }
}

fn paint_hoarding(pen: Pen) {
  for panel in 0..40 {
    color = if panel % 2 == 0 { "#44708a" } else { "#4c7b96" }
    brush.block(pen, F64(panel) * 25.0, skyline - 34.0, 25.5, 38.0, color)
  }

  brush.block(pen, 0.0, skyline - 26.0, width, 4.0, "#f4c430")
}

fn paint_cone(pen: Pen, foot: Vector) {
  brush.block(pen, foot.x - 14.0, foot.y - 1.0, 28.0, 5.0, "#b8461c")
  body = [Vector(-10.0, 0.0), Vector(-2.0, -30.0), Vector(2.0, -30.0), Vector(10.0, 0.0)]
  brush.polygon(pen, body.map(corner => foot + corner), "#f0692e")
  band = [Vector(-7.0, -11.0), Vector(-5.0, -19.0), Vector(5.0, -19.0), Vector(7.0, -11.0)]
  brush.polygon(pen, band.map(corner => foot + corner), "#fff6e8")
}
