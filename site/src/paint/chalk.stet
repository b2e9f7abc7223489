// The forecast, drawn on the floor: where it will jump hardest, and where each cup will hop.
import browser
import ../rules/cup { Kind }
import ../rules/floor
import ../rules/forecast { Outlook, Prospect }
import ../rules/room { columns, rows }
import ../rules/vector { Vector }
import ./brush { Pen }
import ./camera { project }
import ./wash { Tint }

// The shades for lifting nothing, china, teacups and mugs. Each has a hue of its own, and is
// brighter than the last for those who can't tell hues apart. The slip's legend has them as they
// look on wood.
const shades: [Tint; 4] = [
  Tint { red: 24, green: 30, blue: 78, opacity: 0.72 },
  Tint { red: 176, green: 70, blue: 150, opacity: 0.72 },
  Tint { red: 70, green: 180, blue: 210, opacity: 0.72 },
  Tint { red: 255, green: 226, blue: 120, opacity: 0.72 },
]

pub fn tint_at(jolts: [F64], point: Vector) -> Tint {
  require jolts.size == columns * rows

  jolt = floor.sample(jolts, point)
  shades[0]
    .toward(shades[1], lifts(jolt, :china))
    .toward(shades[2], lifts(jolt, :teacup))
    .toward(shades[3], lifts(jolt, :mug))
}

// This goes from 0 to 1 around the cup's lift, gradually enough to give the shading a smooth edge.
fn lifts(jolt: F64, kind: Kind) -> F64 { (0.5 + 6.0 * (jolt / kind.lift - 1.0)).clamp(0.0, 1.0) }

pub table color_of(outlook: Outlook) -> Str {
  :stays or :hops => "#fffdf8"
  :lands          => "#5cf2a0"
  :echoes         => "#8fd8ff"
  :spills         => "#ff6b5c"
}

pub const landing_radius = 1.8

pub fn paint_prospect(pen: Pen, prospect: Prospect) {
  landing = prospect.landing else return
  color = color_of(prospect.outlooks()[0])
  brush.trace_line(pen, prospect.flight.map(point => project(point.position, above: point.height)))
  brush.stroke_dashed(pen, "rgb(35 22 16 / 0.7)", 7.5, 0.1, 11.0)
  brush.stroke_dashed(pen, color, 4.5, 0.1, 11.0)
  brush.trace_disc(pen, landing.position, landing_radius)
  brush.stroke(pen, "rgb(35 22 16 / 0.7)", 3.5)
  brush.fill(pen, color)
}
