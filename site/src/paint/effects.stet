// Dust, splashes, stains and sparkles. None of these has any effect on the game.
import browser
import math { tau }
import ../rules/cup { Cup, Sips }
import ../rules/level { Blow }
import ../rules/news { News }
import ../rules/vector { Vector }
import ./brush { Pen, scatter }
import ./camera { project }
import ./crockery

// In this file, an age is the seconds since something happened.
const lifetime = 1.2

pub fn paint(pen: Pen, item: News, age: F64) {
  if age >= lifetime { return }
  pen.global_alpha = min(1.0, 2.0 * (1.0 - age / lifetime))
  match item {
    :thumped(blow) => paint_dust(pen, blow, age)
    :landed(piece, _) => if piece.is_served() { paint_sparkles(pen, piece.position, age) }
    :spilled(piece, sips) => paint_splash(pen, piece.position, sips, age)
    :tossed(_) | :won | :lost => {}
  }

  pen.global_alpha = 1.0
}

// How far a thump has knocked the picture down.
pub fn recoil(item: News, age: F64) -> F64 {
  :thumped(blow) = item else return 0.0
  F64(blow.force) * 0.07 * max(1.0 - age / 0.25, 0.0) * (age * 50.0).cos()
}

// A cup is in the middle of its saucer as soon as it lands, but it's shown sliding there.
pub fn shown_position(piece: Cup, history: [(News, F64)]) -> Vector {
  for (item, age) in reverse history {
    if item is :landed(lander, touchdown) and lander == piece {
      return touchdown.toward(piece.position, spread(3.0 * age))
    }
  }

  piece.position
}

// This goes from 0 to 1, quickly at first.
fn spread(age: F64) -> F64 { 1.0 - (-5.0 * age).exp() }

fn paint_dust(pen: Pen, blow: Blow, age: F64) {
  for puff in 0..14 {
    distance = 4.0 + spread(age) * (2.0 + 0.12 * F64(blow.force) * scatter(puff))
    place = blow.spot.center() + Vector.at_angle(tau * F64(puff) / 14.0) * distance
    size = 5.0 + 10.0 * spread(age) * scatter(puff + 20)
    brush.trace_oval(pen, project(place, above: 3.0 * age), size, size * 0.8)
    brush.fill(pen, "rgb(250 236 210 / {0.7 * (1.0 - spread(age))})")
  }
}

fn paint_sparkles(pen: Pen, center: Vector, age: F64) {
  middle = project(center, above: 2.0)
  for ray in 0..12 {
    along = Vector.at_angle(tau * F64(ray) / 12.0)
    ends = [30.0 + 32.0 * spread(age), 50.0 + 14.0 * spread(age)].map(far => middle + along * far)
    brush.line(pen, ends, "#fff0a8", 3.0)
  }

  brush.write(pen, "Served!", project(center, above: 11.0 + 3.0 * age), 22.0, "#fff0a8")
}

fn paint_splash(pen: Pen, center: Vector, sips: Sips, age: F64) {
  share = min(age / 0.55, 1.0)
  for drop in 0..7 * sips {
    landing = center + Vector.at_angle(tau * scatter(drop)) * (4.0 + 6.0 * scatter(drop + 50))
    height = (1.0 - share) * (4.0 + 30.0 * share * scatter(drop + 90))
    brush.trace_oval(pen, project(center.toward(landing, share), above: height), 2.6, 3.2)
    brush.stroke(pen, "#4a2008", 1.5)
    brush.fill(pen, crockery.tea)
  }

  label = "−{sips.with_noun("sip", "sips")}"
  brush.write(pen, label, project(center, above: -6.0 - 2.0 * age), 20.0, "#ffb0a3")
}

// Each sip leaves a puddle, which stays for the rest of the round.
pub fn paint_stain(pen: Pen, item: News, age: F64) {
  :spilled(piece, sips) = item else return
  for sip in 0..sips {
    along = Vector.at_angle(0.9 + 2.4 * F64(piece.sips + sip))
    for (distance, size) in [(5.6, 2.0), (8.6, 0.7)] {
      brush.trace_disc(pen, piece.position + along * distance, size * spread(age))
      brush.fill(pen, "rgb(74 30 6 / 0.7)")
    }
  }
}
