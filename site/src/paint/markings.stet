// What's marked on the floor to help the player aim.
import browser
import math { pi }
import ../rules/level { Zone, everywhere }
import ../rules/room { rectangle }
import ../rules/vector { Vector }
import ./brush { Pen }
import ./camera { project }
import ./crane

const warning = "#ff5c4d"

// Hazard tape goes round the crane's reach, unless it reaches everywhere.
pub fn paint_reach(pen: Pen, reach: Zone) {
  if reach == everywhere { return }
  corners = rectangle(F64(reach.left), F64(reach.back), F64(reach.right), F64(reach.front))
  brush.polygon(pen, corners.map(corner => project(corner)), "rgb(255 214 90 / 0.1)")
  pen.close_path()
  brush.stroke(pen, crane.yellow, 4.5)
  brush.stroke_dashed(pen, crane.iron, 4.5, 6.0, 15.0)
}

// The mark is a target where the weight may land, and a red cross where it may not.
pub fn paint_mark(pen: Pen, center: Vector, is_allowed: Bool) {
  (color, turn, hole) = if is_allowed { ("#fffdf8", 0.0, 2.2) } else { (warning, pi / 4.0, 0.0) }
  brush.trace_disc(pen, center, 3.8)
  brush.fill(pen, "rgb(35 22 16 / 0.45)")
  brush.stroke(pen, color, 2.5)
  for arm in 0..4 {
    along = Vector.at_angle(turn + F64(arm) * pi / 2.0)
    brush.line(pen, [project(center + along * hole), project(center + along * 5.0)], color, 2.5)
  }
}

pub const halo_radius = 5.8

// This goes round the mark of the weight that's chosen.
pub fn paint_halo(pen: Pen, center: Vector) {
  brush.trace_disc(pen, center, halo_radius)
  brush.stroke(pen, crane.iron, 9.0)
  brush.stroke(pen, crane.yellow, 5.0)
}
