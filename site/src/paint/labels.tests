import ../rules/helpers { allowed_thump, any_position, forecast_for, played }
import ../rules/levels { rush_hour }
import ../rules/round { Round }
import ./lettering { are_apart }

// The type is as wide as lettering.type_size allows for.
fn laid_out(attempt: Round, aim: Thump, canvas_width: Int) -> (List<Prospect>, List<Label>) {
  prospects = forecast_for(attempt, aim).prospects
  size = F64(lettering.type_size(canvas_width))
  labels = lay_out(
    attempt.tea_set.cups,
    aim,
    prospects,
    words => Vector(F64(words.char_count()) * 0.59, 1.25) * size,
  )
  (prospects, labels)
}

fn speck_at(place: Vector, above: F64 = 0.0) -> Patch {
  Patch.at(camera.project(place, above: above) - Vector(8.0, 6.0), Vector(16.0, 12.0))
}

fn expect_nothing_hidden(attempt: Round, aim: Thump, canvas_width: Int) {
  (prospects, labels) = laid_out(attempt, aim, canvas_width)
  sights = attempt.tea_set.cups.flat_map(it => [
    speck_at(it.position, above: 0.5),
    speck_at(it.position, above: 4.0),
  ])
    + prospects.filter_map(it => it.landing).map(it => speck_at(it.position))
    + aim.sides().map(side => speck_at(aim.blow(side).spot.center()))
  for index, label in labels {
    expect (sights + labels[..index].map(it => it.patch)).all(it => are_apart(it, label.patch))
  }
}

test "in Rush Hour, two warnings that land by the mug cover neither it nor a landing mark" {
  (attempt, aim) = (played(rush_hour, [Thump(22, 58, 32)]), Thump(42, 70, 74))
  labels = laid_out(attempt, aim, 985).1.map(it => (it.badge?.letter else "", it.words))
  expect labels == [
    ("A", ""), ("B", ""), ("C", ""), ("D", ""),
    ("A", "spills 2 sips, and again…"), ("B", "spills 3 sips, and again…"),
  ]
  expect_nothing_hidden(attempt, aim, each(985, 347))
}

test "in any room, on a laptop or a phone, no label covers a cup, a mark or another label" (
  seed: u32,
  is_partway: Bool,
) {
  set_time_limit(120s)
  attempt = any_position(seed, is_partway)
  expect_nothing_hidden(attempt, allowed_thump(attempt, seed), each(985, 347))
}

test "in any room, each cup has its own letter, which leads to it and begins its warning" (
  seed: u32,
  is_partway: Bool,
) {
  set_time_limit(120s)
  attempt = any_position(seed, is_partway)
  cups = attempt.tea_set.cups
  (prospects, labels) = laid_out(attempt, allowed_thump(attempt, seed), 985)
  for index, piece in cups {
    letter = if cups.size > 1 { ["A", "B", "C", "D"][index] } else { "" }
    own = labels.filter(it => (it.badge?.letter else "") == letter)
    (letters, warnings) =
      (own.filter(it => it.words.is_empty()), own.filter(it => not it.words.is_empty()))
    expect letters.size == letter.size
      and warnings.map(it => it.words).join("|") == prospects[index].warning()
    expect letters.all(it => not are_apart(it.subject, speck_at(piece.position)))
    if prospects[index].landing is some(landing) {
      expect warnings.all(it => not are_apart(it.subject, speck_at(landing.position)))
    }
  }
}
