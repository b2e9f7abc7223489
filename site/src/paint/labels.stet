// The writing on the floor, which keeps off the things that the player has to see.
import browser
import ../rules/cup { Cup }
import ../rules/forecast { Prospect }
import ../rules/level { Thump }
import ../rules/vector { Vector }
import ./brush { Pen }
import ./camera
import ./chalk
import ./crockery
import ./lettering { Patch }
import ./markings

// A warning begins this far below the middle of its landing, which clears the dot there.
const warning_drop = 13.0

// A label that's further than this from its subject has a line to it.
const widest_gap = 4.0

data Label { words: Text, color: Text, subject: Patch, patch: Patch }

pub fn paint(pen: Pen, cups: [Cup], aim: Thump, prospects: [Prospect], size: F64) {
  labels = lay_out(cups, aim, prospects, words => brush.measure(pen, words, size))
  for label in labels { paint_leader(pen, label) }
  for label in labels {
    brush.write(pen, label.words, label.patch.center(), size, label.color)
  }
}

fn lay_out(
  cups: [Cup],
  aim: Thump,
  prospects: [Prospect],
  measure: fn(Str) -> Vector,
) -> List<Label> {
  sights = cups.map(piece => crockery.patch_of(piece))
    + prospects.filter_map(it => it.landing).map(it => patch_of_landing(it.position))
    + aim.sides().map(side => Patch.of_disc(aim.blow(side).spot.center(), markings.halo_radius))

  // The furthest are placed first, so that one which gives way moves down, away from its dot.
  warnings = prospects.filter_map(it => warning_for(it, measure)).sorted_by(it => it.patch.top)
  arranged(warnings, sights)
}

fn arranged(take labels: List<Label>, sights: [Patch]) -> List<Label> {
  for index, patch in lettering.arrange(labels.map(it => it.patch), sights) {
    labels[index].patch = patch
  }

  labels
}

fn patch_of_landing(position: Vector) -> Patch {
  Patch.of_disc(position, chalk.landing_radius + 0.25)
}

fn warning_for(prospect: Prospect, measure: fn(Str) -> Vector) -> Label? {
  landing = try prospect.landing
  words = prospect.warning()
  if words.is_empty() { return none }

  extent = measure(words)
  corner = camera.project(landing.position) + Vector(-extent.x / 2.0, warning_drop)
  Label {
    words,
    color: chalk.color_of(prospect.outlooks()[0]),
    subject: patch_of_landing(landing.position),
    patch: Patch.at(corner, extent),
  }
}

fn paint_leader(pen: Pen, label: Label) {
  from = label.patch.nearest_to(label.subject.center())
  to = label.subject.nearest_to(from)
  if from.distance_to(to) <= widest_gap { return }
  brush.line(pen, [from, to], "rgb(35 22 16 / 0.7)", 5.0)
  brush.stroke(pen, label.color, 2.5)
}
