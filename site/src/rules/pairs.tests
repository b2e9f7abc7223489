// Two weights in one thump. A negative gap has the left weight first.
import random
import ./cup { Cup }
import ./floor { Floor }
import ./forecast { Outlook }
import ./helpers { forecast_for, played, simple }
import ./level { Blow, Level, Pair, Thump }
import ./levels { heave_together, mind_your_head }
import ./round { Fault, Refusal, Round }
import ./stars { earned_by }
import ./vector { Vector }

fn outlooks_of(puzzle: Level, thump: Thump) -> List<Outlook> {
  forecast_for(Round(puzzle), thump).prospects.flat_map(it => it.outlooks())
}

// The same room, with just one weight that reaches everywhere.
fn alone(puzzle: Level) -> Level { Level { ..puzzle, reach: simple.reach } }

test "in Heave Together, the mug lifts only if the gap makes the ripples meet beneath it" {
  gap = each(0, 19, -16, -17, -18, -19, -20, -21, -22)
  outlook = match gap {
    0 | 19 => Outlook.stays
    -16 | -22 => Outlook.hops
    else => Outlook.lands
  }

  thump = Thump.paired(Blow(20, 20, 50), Blow(102, 22, 50), gap)
  expect outlooks_of(heave_together, thump) == [outlook]
  expect earned_by(played(heave_together, [thump])) == if outlook == :lands { 3 } else { 0 }
}

test "in Heave Together, neither weight alone lifts the mug from anywhere in its tape" {
  set_time_limit(120s)
  tape = heave_together.reach.zone(each(:left, :right))
  row = each(12..=26)
  for column in tape.left..=tape.right {
    ending = played(alone(heave_together), [Thump(column, row, 50)])
    expect ending.tea_set == Round(heave_together).tea_set
  }
}

test "in Mind Your Head, the gap settles which cups are served" {
  (left, right) = (Blow(25, 62, 40), Blow(59, 47, 48))
  expect outlooks_of(mind_your_head, Thump.paired(left, right, -55)) == [:lands, :lands]
  expect earned_by(played(mind_your_head, [Thump.paired(left, right, -55)])) == 3
  expect outlooks_of(mind_your_head, Thump.paired(left, right, -50)) == [:lands, :stays]
  together = forecast_for(Round(mind_your_head), Thump.paired(left, right, 0)).prospects
  expect together[0].warning() == "spills 1 sip, and again…"
}

test "two weights together spill what neither would alone" {
  (left, right) = (Blow(26, 60, 40), Blow(54, 60, 40))
  for blow in [left, right] {
    expect played(alone(mind_your_head), [:single(blow)]).tea_set.spilled() == 0
  }

  together = Thump.paired(left, right, 0)
  expect forecast_for(Round(mind_your_head), together).prospects[0].warning() == "spills 3 sips"
  expect played(mind_your_head, [together]).tea_set.spilled() == 3
}

test "each pair counts as one thump" {
  ending = played(mind_your_head, [
    Thump.paired(Blow(26, 60, 40), Blow(54, 60, 40), -20),
    Thump.paired(Blow(26, 62, 48), Blow(58, 62, 48), -49),
  ])
  expect ending.thumps() == 2 and ending.tea_set.spilled() == 0 and earned_by(ending) == 2
}

test "each mark has to be in its own tape, and a room takes only its own weights" {
  (attempt, left, right) = (Round(heave_together), Blow(30, 20, 50), Blow(98, 20, 50))
  expect attempt.refusal(Thump.paired(left, right, 0)) is none
  expect attempt.refusal(Thump.paired(Blow(31, 20, 50), right, 0))
    == Refusal { side: :left, fault: :out_of_reach }
  expect attempt.refusal(Thump.paired(left, left, 0))
    == Refusal { side: :right, fault: :out_of_reach }
  expect attempt.refusal(:single(left))?.fault == :wrong_weights
  expect Round(simple).refusal(Thump.paired(left, right, 0))?.fault == :wrong_weights
}

// This follows the ticket's words, tick by tick.
test "each weight dents the floor at its tick, and the floor rings on from the later" (pair: Pair) {
  set_time_limit(120s)
  (left_tick, right_tick) = (max(pair.gap, 0), max(-pair.gap, 0))
  empty = Level { ..heave_together, cups: [], saucers: [] }
  var attempt = Round.rehearsing(empty, :pair(pair)), model = Floor(empty.room)
  for tick in 0..max(left_tick, right_tick) + 240 {
    if tick == left_tick { model.dent(pair.left.spot.center(), F64(pair.left.force)) }
    if tick == right_tick { model.dent(pair.right.spot.center(), F64(pair.right.force)) }
    model.step()
    attempt.step()
  }

  expect attempt.floor == model
  for _ in 0..50 {
    expect attempt.stage() == :shaking
    attempt.step()
  }

  expect attempt.stage() != :shaking
}

// The cups so many ticks after a lone weight has landed.
fn cups_after(puzzle: Level, blow: Blow, ticks: Int) -> List<Cup> {
  var attempt = Round.rehearsing(alone(puzzle), :single(blow))
  for _ in 0..ticks { attempt.step() }

  attempt.tea_set.cups
}

test "a pair is refused if the left weight would toss the teacup under the right one" {
  (left, right) = (Blow(28, 40, 24), Blow(54, 40, 10))
  var attempt = Round(mind_your_head)
  for (ticks, distance) in [(37, 9.06), (38, 8.77)] {
    teacup = cups_after(mind_your_head, left, ticks)[0]
    expect teacup.is_airborne()
    expect teacup.position.distance_to(right.spot.center()).is_near(distance, 0.005)
  }

  for gap in [-38, -60] {
    thump = Thump.paired(left, right, gap)
    expect attempt.refusal(thump) == Refusal { side: :right, fault: :over_a_cup }
    expect forecast.of(attempt, thump) is none
    expect attempt.strike(thump) fails Fault.over_a_cup
  }

  expect attempt == Round(mind_your_head) and attempt.refusal(Thump.paired(left, right, 60)) is none

  allowed = Thump.paired(left, right, -37)
  ending = played(mind_your_head, [allowed])
  expect ending.tea_set.cups[0].position.distance_to(Vector(59.5, 40.0)) < 0.1
  expect ending.refusal(allowed) == Refusal { side: :right, fault: :near_crockery }
}

test "a pair is refused if the right weight would toss the teacup under the left one" {
  (attempt, left, right) = (Round(mind_your_head), Blow(27, 40, 10), Blow(52, 40, 24))
  expect attempt.refusal(Thump.paired(left, right, 40))
    == Refusal { side: :left, fault: :over_a_cup }
  expect attempt.refusal(Thump.paired(left, right, 30)) is none
}

test "with the teacup between the marks, just the gaps that would hit it are refused" (seed: u32) {
  set_time_limit(120s)
  var dice = random.new(seed)
  left = Blow(22 + dice.below(9), 36 + dice.below(9), 10 + dice.below(41))
  right = Blow(50 + dice.below(9), 36 + dice.below(9), 10 + dice.below(41))
  gap = dice.below(121) - 60
  (first, later) = if gap < 0 { (left, right) } else { (right, left) }
  is_hit = cups_after(mind_your_head, first, gap.abs())
    .any(it => it.position.distance_to(later.spot.center()) < 9.0)
  expect Round(mind_your_head).refusal(Thump.paired(left, right, gap))
    == if is_hit {
      Refusal { side: if gap < 0 { :right } else { :left }, fault: :over_a_cup }
    } else {
      none
    }
}
