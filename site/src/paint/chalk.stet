// The forecast, drawn on the floor: where it will jump hardest, and where each cup will hop.
import browser
import ../rules/cup { Kind }
import ../rules/floor
import ../rules/forecast { Outlook, Prospect }
import ../rules/room { columns, rows }
import ../rules/vector { Vector }
import ./brush { Pen }
import ./camera { project }
import ./lettering { Patch }
import ./wash { Tint }

// The shades for lifting nothing, china, teacups and mugs. Each has a hue of its own, and is
// brighter than the last for those who can't tell hues apart. The slip's legend has them as they
// look on wood.
const shades: [Tint; 4] = [
  Tint { red: 24, green: 30, blue: 78, opacity: 0.72 },
  Tint { red: 176, green: 70, blue: 150, opacity: 0.72 },
  Tint { red: 70, green: 180, blue: 210, opacity: 0.72 },
  Tint { red: 255, green: 226, blue: 120, opacity: 0.72 },
]

pub fn tint_at(jolts: [F64], point: Vector) -> Tint {
  require jolts.size == columns * rows

  jolt = floor.sample(jolts, point)
  shades[0]
    .toward(shades[1], lifts(jolt, :china))
    .toward(shades[2], lifts(jolt, :teacup))
    .toward(shades[3], lifts(jolt, :mug))
}

// This goes from 0 to 1 around the cup's lift, gradually enough to give the shading a smooth edge.
fn lifts(jolt: F64, kind: Kind) -> F64 { (0.5 + 6.0 * (jolt / kind.lift - 1.0)).clamp(0.0, 1.0) }

table color_of(outlook: Outlook) -> Str {
  :stays or :hops => "#fffdf8"
  :lands          => "#5cf2a0"
  :echoes         => "#8fd8ff"
  :spills         => "#ff6b5c"
}

pub fn paint_prospect(pen: Pen, prospect: Prospect) {
  landing = prospect.landing else return
  color = color_of(prospect.outlooks()[0])
  brush.trace_line(pen, prospect.flight.map(point => project(point.position, above: point.height)))
  brush.stroke_dashed(pen, "rgb(35 22 16 / 0.7)", 7.5, 0.1, 11.0)
  brush.stroke_dashed(pen, color, 4.5, 0.1, 11.0)
  brush.trace_disc(pen, landing.position, 1.8)
  brush.stroke(pen, "rgb(35 22 16 / 0.7)", 3.5)
  brush.fill(pen, color)
}

// A warning begins this far below the middle of its landing, which clears the dot there.
const warning_drop = 13.0

data Warning { words: Text, color: Text, wanted: Patch }

pub fn paint_warnings(pen: Pen, prospects: [Prospect], size: F64) {
  // The furthest are placed first, so that one which gives way moves down, away from its dot.
  warnings = prospects.filter_map(it => warning_for(pen, it, size)).sorted_by(it => it.wanted.top)
  for index, patch in lettering.arrange(warnings.map(it => it.wanted)) {
    brush.write(pen, warnings[index].words, patch.center(), size, warnings[index].color)
  }
}

fn warning_for(pen: Pen, prospect: Prospect, size: F64) -> Warning? {
  landing = try prospect.landing
  words = prospect.warning()
  if words.is_empty() { return none }

  extent = brush.measure(pen, words, size)
  corner = project(landing.position) + Vector(-extent.x / 2.0, warning_drop)
  wanted = Patch {
    left: lettering.whole(corner.x.round()),
    top: lettering.whole(corner.y.round()),
    width: lettering.whole(extent.x.ceil()),
    height: lettering.whole(extent.y.ceil()),
  }

  Warning { words, color: color_of(prospect.outlooks()[0]), wanted }
}
