// The cups and saucers. A cup is drawn in cells, with its foot at the origin and up being negative.
import browser
import math { pi, tau }
import ../rules/cup { Cup, Kind, full }
import ../rules/vector { Vector }
import ./brush { Pen }
import ./camera
import ./lettering { Patch }

pub const tea = "#a4500f"
const gilt = "#d9a733"

// The rim and the foot are given as half widths.
data Design { glaze: Str, trim: Str, rim: F64, foot: F64, height: F64 }

table design_of(kind: Kind) -> Design {
  :china  => Design { glaze: "#ffd9e2", trim: "#d6497a", rim: 2.6, foot: 1.0, height: 3.2 }
  :teacup => Design { glaze: "#f4f8ff", trim: "#2f66c4", rim: 2.9, foot: 1.5, height: 3.8 }
  :mug    => Design { glaze: "#2f9e6e", trim: "#f7ecd6", rim: 2.6, foot: 2.5, height: 5.0 }
}

pub fn paint_saucer(pen: Pen, center: Vector, rise: F64, is_taken: Bool) {
  // The doily is as wide as the saucer's reach.
  doily = if is_taken { "#ffd970" } else { "#bfe3da" }
  for petal in 0..18 {
    around = Vector.at_angle(tau * F64(petal) / 18.0)
    brush.trace_disc(pen, center + around * 4.7, 0.95, above: rise)
    brush.fill(pen, doily)
  }

  brush.trace_disc(pen, center, 4.3, above: rise)
  brush.fill(pen, "#a8a193")
  brush.trace_disc(pen, center, 4.3, above: rise + 0.4)
  brush.fill(pen, "#fffdf8")
  brush.trace_disc(pen, center, 3.8, above: rise + 0.4)
  brush.stroke(pen, gilt, 1.3)
  brush.trace_disc(pen, center, 2.0, above: rise + 0.25)
  brush.fill(pen, "#e9e2d3")
}

pub fn paint_shadow(pen: Pen, piece: Cup, rise: F64) {
  size = 2.7 / (1.0 + piece.height() / 25.0)
  brush.trace_disc(pen, piece.position + Vector(0.5, 0.4), size, above: rise)
  brush.fill(pen, "rgb(45 20 10 / 0.28)")
}

pub fn paint_cup(pen: Pen, piece: Cup, place: Vector, rise: F64, seconds: F64) {
  design = design_of(piece.kind)
  foot = camera.project(place, above: rise + piece.height())
  scale = camera.scale_at(place)
  pen.save()
  pen.translate(foot.x, foot.y)
  pen.scale(scale, scale)
  if piece.sips > 0 and not piece.is_airborne() {
    paint_steam(pen, -design.height - 1.6, seconds + piece.position.x)
  }

  pen.rotate(tilt(piece, rise, seconds))
  paint_body(pen, design)
  paint_tea(pen, design, F64(piece.sips) / F64(full))
  pen.restore()
}

// What a standing cup covers in the picture, with its handle.
pub fn patch_of(piece: Cup) -> Patch {
  Design { rim, foot, height, .. } = design_of(piece.kind)
  corner = Vector(-rim - 0.3, -height - rim * 0.5 - 0.3)
  far_corner = Vector(rim + 1.7, foot * 0.5 + 0.3)
  scale = camera.scale_at(piece.position)
  Patch.at(camera.project(piece.position) + corner * scale, (far_corner - corner) * scale)
}

// A cup rocks as it flies, and rattles on a ripple that's too weak to lift it.
fn tilt(piece: Cup, rise: F64, seconds: F64) -> F64 {
  :air(hop) = piece.footing else return 0.12 * rise * (seconds * 45.0).sin()
  (hop.velocity.x + 0.15 * F64(hop.spill)) * (hop.progress() * tau).sin()
}

fn paint_body(pen: Pen, design: Design) {
  Design { glaze, trim, rim, foot, height } = design
  brush.trace_oval(pen, Vector(rim, -height * 0.5), 1.25, height * 0.25)
  brush.stroke(pen, "rgb(60 30 20 / 0.55)", 0.75)
  brush.stroke(pen, glaze, 0.5)

  brush.trace_line(pen, [Vector(rim, -height)])
  pen.quadratic_curve_to(rim, -0.7, foot, 0)
  pen.ellipse(0, 0, foot, foot * 0.5, 0, 0, pi)
  pen.quadratic_curve_to(-rim, -0.7, -rim, -height)
  brush.stroke(pen, "rgb(60 30 20 / 0.55)", 0.25)
  brush.fill(pen, glaze)
  brush.shade_round(pen, -rim, rim)

  pen.begin_path()
  pen.ellipse(0, -height + 1.0, rim - 0.3, rim * 0.5, 0, 0.15, pi - 0.15)
  brush.stroke(pen, trim, 0.55)
}

fn paint_tea(pen: Pen, design: Design, fullness: F64) {
  mouth = Vector(0.0, -design.height)
  brush.trace_oval(pen, mouth, design.rim - 0.1, design.rim * 0.5)
  brush.stroke(pen, design.trim, 0.4)
  brush.fill(pen, "#fffaf0")
  if fullness == 0.0 { return }

  pen.clip()
  size = design.rim * (0.5 + 0.32 * fullness)
  brush.trace_oval(pen, mouth + Vector(0.0, 1.2 - 1.05 * fullness), size, size * 0.48)
  brush.fill(pen, tea)
}

fn paint_steam(pen: Pen, bottom: F64, seconds: F64) {
  for side in [-0.8, 0.8] {
    wisp = List.filled_by(9, step => {
      up = F64(step) * 0.4
      Vector(side + 0.35 * (up * 2.0 - seconds * 2.2 + side * 2.0).sin(), bottom - up)
    })

    brush.line(pen, wisp, "rgb(255 255 255 / 0.38)", 0.35)
  }
}
