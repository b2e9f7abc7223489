// The forecast, drawn on the floor: where it will jump hardest, and where each cup will hop.
import browser
import ../rules/cup { Kind }
import ../rules/floor
import ../rules/forecast { Outlook, Prospect }
import ../rules/vector { Vector }
import ./brush { Pen }
import ./camera { project }
import ./wash { Tint }

// The floor is in shadow where no cup would lift, and is brighter for each kind that would.
pub fn tint_at(jolts: [F64], point: Vector) -> Tint {
  jolt = floor.sample(jolts, point)
  warmth = 0.4 * lifts(jolt, :china) + 0.26 * lifts(jolt, :teacup) + 0.3 * lifts(jolt, :mug) - 0.4
  if warmth < 0.0 {
    Tint { red: 58, green: 24, blue: 36, opacity: -warmth }
  } else {
    Tint { red: 255, green: 218, blue: 120, opacity: warmth }
  }
}

// This goes from 0 to 1 around the cup's lift, gradually enough to give the shading a smooth edge.
fn lifts(jolt: F64, kind: Kind) -> F64 { (0.5 + 6.0 * (jolt / kind.lift - 1.0)).clamp(0.0, 1.0) }

table color_of(outlook: Outlook) -> Str {
  :stays or :hops => "#fffdf8"
  :lands          => "#5cf2a0"
  :echoes         => "#8fd8ff"
  :spills         => "#ff6b5c"
}

pub fn paint_prospect(pen: Pen, prospect: Prospect) {
  landing = prospect.landing else return
  color = color_of(prospect.outlooks()[0])
  brush.trace_line(pen, prospect.flight.map(point => project(point.position, above: point.height)))
  brush.stroke_dashed(pen, "rgb(35 22 16 / 0.7)", 7.5, 0.1, 11.0)
  brush.stroke_dashed(pen, color, 4.5, 0.1, 11.0)
  brush.trace_disc(pen, landing.position, 1.8)
  brush.stroke(pen, "rgb(35 22 16 / 0.7)", 3.5)
  brush.fill(pen, color)
}

pub fn paint_warning(pen: Pen, prospect: Prospect, size: Int) {
  landing = prospect.landing else return
  words = prospect.warning()
  if words.is_empty() { return }
  below = project(landing.position) + Vector(0.0, 13.0 + 0.65 * F64(size))
  brush.write(pen, words, below, F64(size), color_of(prospect.outlooks()[0]))
}
