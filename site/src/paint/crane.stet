// The crane's jib, and the weights that hang from it.
import browser
import ../rules/vector { Vector }
import ../rules/weight { Weight }
import ./brush { Pen }
import ./camera

pub const yellow = "#f4c430"
pub const iron = "#262b31"
const jib_top = 12.0
const jib_bottom = 36.0

pub table Load | label: Str | radius: F64 {
  ton          | "1 TON"    | 4.2
  half_ton     | "½ TON"    | 3.6
}

pub fn paint_jib(pen: Pen) {
  lattice = List.filled_by(43, joint => {
    Vector(F64(joint) * 24.0, if joint % 2 == 0 { jib_top } else { jib_bottom })
  })

  brush.line(pen, lattice, "#d9a017", 3.0)
  brush.block(pen, 0.0, jib_top - 2.0, camera.width, 4.0, yellow)
  brush.block(pen, 0.0, jib_bottom - 2.0, camera.width, 6.0, yellow)
}

pub fn paint_shadow(pen: Pen, ball: Weight, load: Load) {
  brush.trace_disc(pen, ball.position, load.radius * (1.0 - ball.height / 80.0))
  brush.fill(pen, "rgb(45 20 10 / 0.25)")
}

// The weight turns see-through while it would hide any of the crockery.
pub fn paint_weight(pen: Pen, ball: Weight, load: Load, crockery: [Vector]) {
  size = load.radius * camera.scale_at(ball.position)
  hook = Vector(camera.project(ball.trolley).x, jib_bottom + 12.0)
  var center = camera.project(ball.position, above: ball.height + load.radius * 0.7)

  // At the back of the room there's no space to hoist it all the way.
  center.y = max(center.y, hook.y + size * 1.4)
  shackle = center + (hook - center).direction() * (size * 1.12)

  paint_tether(pen, hook, shackle)
  paint_trolley(pen, hook)
  brush.trace_oval(pen, shackle, size * 0.2, size * 0.2)
  brush.stroke(pen, iron, 4.0)

  is_in_the_way = crockery.any(piece => camera.project(piece).distance_to(center) < size * 1.4)
  pen.global_alpha = if is_in_the_way { 0.45 } else { 1.0 }
  paint_ball(pen, center, size, load.label)
  pen.global_alpha = 1.0
}

fn paint_tether(pen: Pen, from: Vector, to: Vector) {
  brush.line(pen, [to, from], iron, 2.5)
  brush.stroke_dashed(pen, iron, 6.0, 5.0, 11.0)
  brush.stroke_dashed(pen, "#8b97a1", 1.6, 5.0, 11.0)
}

fn paint_trolley(pen: Pen, hook: Vector) {
  brush.block(pen, hook.x - 24.0, jib_bottom + 2.0, 48.0, 12.0, "#c8452f")
  for side in [-15.0, 15.0] {
    brush.trace_oval(pen, Vector(hook.x + side, jib_bottom), 5.5, 5.5)
    brush.fill(pen, iron)
  }
}

fn paint_ball(pen: Pen, center: Vector, size: F64, label: Str) {
  glint = center - Vector(0.35, 0.45) * size
  metal = pen.create_radial_gradient(glint.x, glint.y, 1, center.x, center.y, size)
  metal.add_color_stop(0, "#a9b6c0")
  metal.add_color_stop(0.45, "#4a545e")
  metal.add_color_stop(1, "#1b1f24")
  brush.trace_oval(pen, center, size, size)
  pen.fill_style = metal
  pen.fill()
  brush.write(pen, label, center + Vector(0.0, size * 0.15), size * 0.42, yellow)
}
