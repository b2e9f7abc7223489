// The writing on the floor: each cup's letter, and the warnings. It keeps off the things that the
// player has to see.
import browser
import ../rules/cup { Cup, Kind }
import ../rules/forecast { Prospect }
import ../rules/level { Thump }
import ../rules/vector { Vector }
import ./brush { Pen }
import ./camera
import ./chalk
import ./crockery
import ./lettering { Patch }
import ./markings

// A warning begins this far below the middle of its landing, which clears the dot there.
const warning_drop = 13.0

// A label that's further than this from its subject has a line to it.
const widest_gap = 4.0

const white = "#fffdf8"

// A cup's letter on a disc. It's the same on the slip, over the cup, and before its warning.
pub data Badge { letter: Text, color: Literal }

table color_of(kind: Kind) -> Literal {
  :china  => "#c2356a"
  :teacup => "#2f66c4"
  :mug    => "#1f7a52"
}

// A cup that's alone in its room needs none.
pub fn badge_of(kind: Kind, index: Int, cups_in_room: Int) -> Badge? {
  if cups_in_room == 1 { return none }
  Badge { letter: "{Char(u8(65 + index.floor_mod(26)))}", color: color_of(kind) }
}

// A badge is as wide as its label is tall, and the words have the rest.
data Label { badge: Badge?, words: Text = "", color: Text = white, subject: Patch, patch: Patch }

// There are no prospects while there's no forecast.
pub fn paint(pen: Pen, cups: [Cup], aim: Thump, prospects: [Prospect], size: F64) {
  require prospects.size <= cups.size

  labels = lay_out(cups, aim, prospects, words => brush.measure(pen, words, size))
  for label in labels { paint_leader(pen, label) }
  for label in labels { paint_label(pen, label, size) }
}

fn lay_out(
  cups: [Cup],
  aim: Thump,
  prospects: [Prospect],
  measure: fn(Str) -> Vector,
) -> List<Label> {
  require prospects.size <= cups.size

  var letters = List<Label>(), warnings = List<Label>()
  for index, piece in cups {
    badge = badge_of(piece.kind, index, cups.size) else continue
    letters.push(letter_for(piece, badge, measure(badge.letter).y))
  }

  for index, prospect in prospects {
    warning =
      warning_for(prospect, badge_of(cups[index].kind, index, cups.size), measure) else continue
    warnings.push(warning)
  }

  sights = cups.map(piece => crockery.patch_of(piece))
    + prospects.filter_map(it => it.landing).map(it => patch_of_landing(it.position))
    + aim.sides().map(side => Patch.of_disc(aim.blow(side).spot.center(), markings.halo_radius))
  arrange(edit letters, sights)

  // The furthest are placed first, so that one which gives way moves down, away from its dot.
  warnings.sort_by(it => it.patch.top)
  arrange(edit warnings, sights + letters.map(it => it.patch))
  letters + warnings
}

fn arrange(edit labels: [Label], sights: [Patch]) {
  for index, patch in lettering.arrange(labels.map(it => it.patch), sights) {
    labels[index].patch = patch
  }
}

fn patch_of_landing(position: Vector) -> Patch {
  Patch.of_disc(position, chalk.landing_radius + 0.25)
}

fn letter_for(piece: Cup, badge: Badge, width: F64) -> Label {
  subject = crockery.patch_of(piece)
  corner = Vector(camera.project(piece.position).x - width / 2.0, F64(subject.top) - width.ceil())
  Label { badge, subject, patch: Patch.at(corner, Vector(width, width)) }
}

fn warning_for(prospect: Prospect, badge: Badge?, measure: fn(Str) -> Vector) -> Label? {
  landing = try prospect.landing
  words = prospect.warning()
  if words.is_empty() { return none }

  var extent = measure(words)
  if badge is not none { extent.x += extent.y }
  corner = camera.project(landing.position) + Vector(-extent.x / 2.0, warning_drop)
  Label {
    badge,
    words,
    color: chalk.color_of(prospect.outlooks()[0]),
    subject: patch_of_landing(landing.position),
    patch: Patch.at(corner, extent),
  }
}

fn paint_leader(pen: Pen, label: Label) {
  from = label.patch.nearest_to(label.subject.center())
  to = label.subject.nearest_to(from)
  if from.distance_to(to) <= widest_gap { return }
  brush.line(pen, [from, to], "rgb(35 22 16 / 0.7)", 5.0)
  brush.stroke(pen, label.color, 2.5)
}

fn paint_label(pen: Pen, label: Label, size: F64) {
  var middle = label.patch.center()
  if label.badge is some(badge) {
    radius = F64(label.patch.height) / 2.0
    center = Vector(F64(label.patch.left) + radius, middle.y)
    brush.trace_oval(pen, center, radius - 1.0, radius - 1.0)
    brush.fill(pen, badge.color)
    brush.stroke(pen, white, 1.5)
    brush.write(pen, badge.letter, center, size * 0.92, white, edge: "transparent")
    middle.x += radius
  }

  brush.write(pen, label.words, middle, size, label.color)
}
