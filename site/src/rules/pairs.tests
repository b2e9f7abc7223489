// Two weights in one thump. A negative gap has the left weight first.
import ./floor { Floor }
import ./forecast { Outlook, Prospect }
import ./helpers { played, simple }
import ./level { Blow, Level, Pair, Thump }
import ./levels { heave_together, mind_your_head }
import ./round { Objection, Round }
import ./stars { earned_by }

fn prospects_of(puzzle: Level, thump: Thump) -> List<Prospect> {
  forecast.of(Round(puzzle), thump)?.prospects else panic("the thump is allowed")
}

fn outlooks_of(puzzle: Level, thump: Thump) -> List<Outlook> {
  prospects_of(puzzle, thump).flat_map(it => it.outlooks())
}

// The same room, with just one weight that reaches everywhere.
fn alone(puzzle: Level) -> Level { Level { ..puzzle, reach: simple.reach } }

test "in Heave Together, the mug lifts only if the gap makes the ripples meet beneath it" {
  (gaps, outlook) = each(
    ([0, 19].list(), Outlook.stays),
    ([-16, -22].list(), Outlook.hops),
    ([-17, -18, -19, -20, -21].list(), Outlook.lands),
  )
  for gap in gaps {
    thump = Thump.paired(Blow(20, 20, 50), Blow(102, 22, 50), gap)
    expect outlooks_of(heave_together, thump) == [outlook]
    expect earned_by(played(heave_together, [thump])) == if outlook == :lands { 3 } else { 0 }
  }
}

test "in Heave Together, neither weight alone lifts the mug from anywhere in its tape" {
  set_time_limit(120s)
  tape = heave_together.reach.zone(each(:left, :right))
  row = each(12..=26)
  for column in tape.left..=tape.right {
    ending = played(alone(heave_together), [Thump(column, row, 50)])
    expect ending.tea_set == Round(heave_together).tea_set
  }
}

test "in Mind Your Head, the gap settles which cups are served" {
  (left, right) = (Blow(25, 62, 40), Blow(59, 47, 48))
  expect outlooks_of(mind_your_head, Thump.paired(left, right, -55)) == [:lands, :lands]
  expect earned_by(played(mind_your_head, [Thump.paired(left, right, -55)])) == 3
  expect outlooks_of(mind_your_head, Thump.paired(left, right, -50)) == [:lands, :stays]
  together = prospects_of(mind_your_head, Thump.paired(left, right, 0))
  expect together[0].warning() == "spills 1 sip, and again…"
}

test "two weights together spill what neither would alone" {
  (left, right) = (Blow(26, 60, 40), Blow(54, 60, 40))
  for blow in [left, right] {
    expect played(alone(mind_your_head), [:single(blow)]).tea_set.spilled() == 0
  }

  together = Thump.paired(left, right, 0)
  expect prospects_of(mind_your_head, together)[0].warning() == "spills 3 sips"
  expect played(mind_your_head, [together]).tea_set.spilled() == 3
}

test "each pair counts as one thump" {
  ending = played(mind_your_head, [
    Thump.paired(Blow(26, 60, 40), Blow(54, 60, 40), -20),
    Thump.paired(Blow(26, 62, 48), Blow(58, 62, 48), -49),
  ])
  expect ending.thumps == 2 and ending.tea_set.spilled() == 0 and earned_by(ending) == 2
}

test "each mark has to be in its own tape, and a room takes only its own weights" {
  (attempt, left, right) = (Round(heave_together), Blow(30, 20, 50), Blow(98, 20, 50))
  expect attempt.objection(Thump.paired(left, right, 0)) is none
  expect attempt.objection(Thump.paired(Blow(31, 20, 50), right, 0))
    == Objection { side: :left, reason: :out_of_reach }
  expect attempt.objection(Thump.paired(left, left, 0))
    == Objection { side: :right, reason: :out_of_reach }
  expect attempt.objection(:single(left))?.reason == :wrong_weights
  expect Round(simple).objection(Thump.paired(left, right, 0))?.reason == :wrong_weights
}

// This follows the ticket's words, tick by tick.
test "each weight dents the floor at its tick, and the floor rings on from the later" (pair: Pair) {
  set_time_limit(120s)
  (left_tick, right_tick) = (max(pair.gap, 0), max(-pair.gap, 0))
  empty = Level { ..heave_together, cups: [], saucers: [] }
  var attempt = Round.rehearsing(empty, :pair(pair)), model = Floor(empty.room)
  for tick in 0..max(left_tick, right_tick) + 240 {
    if tick == left_tick { model.dent(pair.left.spot.center(), F64(pair.left.force)) }
    if tick == right_tick { model.dent(pair.right.spot.center(), F64(pair.right.force)) }
    model.step()
    attempt.step()
  }

  expect attempt.floor == model
  for _ in 0..50 {
    expect attempt.stage() == :shaking
    attempt.step()
  }

  expect attempt.stage() != :shaking
}
