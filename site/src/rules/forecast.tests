import ./helpers { allowed_thump, any_position, continued, forecast_for, played, simple, tracks }
import ./level { Blow }
import ./levels { cross_purposes, first_order, oval_room, rush_hour }
import ./vector { Vector }

fn warnings_for(attempt: Round, thump: Thump) -> List<Text> {
  forecast_for(attempt, thump).prospects.map(it => it.warning())
}

test "the outlook follows the force" {
  (force, outlook) =
    each((15, Outlook.stays), (22, Outlook.hops), (33, Outlook.lands), (45, Outlook.spills))
  expect forecast_for(Round(simple), Thump(40, 40, force)).prospects[0].outlooks() == [outlook]
}

test "a second hop is announced, but not shown" {
  by_the_wall = Level { ..simple, cups: [(:teacup, Vector(8.0, 40.0))] }
  prospect = forecast_for(Round(by_the_wall), Thump(25, 40, 35)).prospects[0]
  expect prospect.outlooks() == [:echoes]
  expect prospect.landing?.position
    != played(by_the_wall, [Thump(25, 40, 35)]).tea_set.cups[0].position
}

test "the floor's words give the whole thump's spill, a second hop, or both" {
  (oval, first, rush) = (Round(oval_room), Round(first_order), Round(rush_hour))
  expect warnings_for(oval, Thump(40, 43, 52)) == ["spills 1 sip, and again…", ""]
  expect warnings_for(oval, Thump(35, 54, 87)) == ["spills 5 sips, and again…", ""]
  expect warnings_for(first, Thump(40, 42, 45)) == ["spills 1 sip"]
  expect warnings_for(first, Thump(40, 42, 100)) == ["spills 5 sips, and again…"]
  expect warnings_for(rush, Thump(66, 42, 70))
    == ["and again…", "spills 2 sips, and again…", "", ""]

  crossed = played(cross_purposes, [Thump(96, 56, 17)])
  expect warnings_for(crossed, Thump(74, 56, 40)) == ["", "spills 1 sip, and again…"]
  expect warnings_for(crossed, Thump(74, 56, 45)) == ["", "spills 1 sip"]
}

test "a spill on a later hop is counted, up to what the cup has left" {
  (rush, thump) = (rush_hour, Thump(22, 58, 32))
  expect warnings_for(Round(rush), thump) == ["spills 3 sips, and again…", "", "", ""]

  spilled = played(rush, [thump])
  expect spilled.tea_set.cups[0].sips == 2
  expect warnings_for(spilled, Thump(42, 70, 74))[..2]
    == ["spills 2 sips, and again…", "spills 3 sips, and again…"]
}

test "a cup that hops three times without a spill isn't warned of one" {
  (rush, thump) = (Round(rush_hour), Thump(66, 42, 70))
  expect spills_by_hop(rush, thump)[0] == [0, 0, 0] and warnings_for(rush, thump)[0] == "and again…"
}

test "a refused thump has no forecast" { expect of(Round(simple), Thump(60, 40, 30)) is none }

test "the map of jolts is about the thump's force at twenty cells, and weaker further off" {
  jolts = forecast_for(Round(simple), Thump(40, 40, 30)).jolts
  expect floor.sample(jolts, Vector(60.0, 40.0)).is_near(30.0, 1.0)
  expect floor.sample(jolts, Vector(80.0, 30.0)) < 20.0
}

test "a cup isn't forecast to spill more than it has left" {
  attempt = played(Level { ..simple, saucers: [] }, [Thump(40, 40, 42)])
  expect attempt.tea_set.cups[0].sips == 4
  expect forecast_for(attempt, Thump(75, 40, 100)).prospects[0].spill == 4
}

test "what's forecast partway through a round comes true" (blow: Blow) {
  set_time_limit(120s)
  (puzzle, thump) = (rush_hour, Thump.single(blow))
  start = played(puzzle, [puzzle.solution[0]])
  expect start.tea_set.served() == 1
  foreseen = of(start, thump) else return
  end = continued(start, [thump])
  for index, prospect in foreseen.prospects {
    (before, after) = (start.tea_set.cups[index], end.tea_set.cups[index])
    expect prospect.spill == before.sips - after.sips
    match prospect.landing {
      none => expect after == before
      some(landing) => expect prospect.hops_again
        or landing == Landing { position: after.position, is_served: after.is_served() }
    }
  }
}

// For each cup, the sips that it spills on each of its hops when the thump is really played.
fn spills_by_hop(take attempt: Round, thump: Thump) -> List<List<Int>> {
  var spills = List.filled(attempt.tea_set.cups.size, List<Int>())
  attempt.strike(thump)
  while attempt.stage() == :shaking {
    before = attempt.tea_set.cups
    attempt.step()
    for index, piece in attempt.tea_set.cups {
      if before[index].is_airborne() and not piece.is_airborne() {
        spills[index].push(before[index].sips - piece.sips)
      }
    }
  }

  spills
}

test "in any room, the floor and the slip warn of just what then happens" (
  seed: u32,
  is_partway: Bool,
) {
  set_time_limit(120s)
  puzzle = levels.all[seed % levels.all.size]
  start = played(puzzle, if is_partway { [allowed_thump(Round(puzzle), ~seed)] } else { [] })
  if start.stage() != :aiming { return }

  thump = allowed_thump(start, seed)
  prospects = forecast_for(start, thump).prospects
  for index, spills in spills_by_hop(start, thump) {
    (spill, hops_again) = (spills.sum(), spills.size > 1)
    (slip, chalked) = (prospects[index].outlooks(), prospects[index].warning())
    expect slip.has(:echoes) == hops_again and chalked.contains("again") == hops_again
    expect slip.has(:spills) == (spill > 0) and chalked.contains("spills") == (spill > 0)
    expect spill == 0 or chalked.starts_with("spills {spill} sip")
  }
}

expect [Outlook.stays, :hops, :lands, :echoes, :spills].map(it => it.label)
  == ["stays", "hops", "on target", "hops again", "spills"]

test "in any room, a cup flies along its dots and lands where they end" (
  seed: u32,
  is_partway: Bool,
) {
  set_time_limit(120s)
  start = any_position(seed, is_partway)
  thump = allowed_thump(start, seed)
  prospects = forecast_for(start, thump).prospects
  for index, track in tracks(start, thump) {
    prospect = prospects[index]
    takeoff = track.find_where(it => it.is_airborne()) else {
      expect prospect == Prospect {} and track.last() == start.tea_set.cups[index]
      continue
    }

    hop = track[takeoff..]
    steps = hop.find_where(it => not it.is_airborne()) else panic("every hop ends")
    expect prospect.flight
      == hop[..steps].map(it => Waypoint { position: it.position, height: it.height() })

    landed = hop[steps]
    expect prospect.landing == Landing { position: landed.position, is_served: landed.is_served() }
    expect prospect.spill == start.tea_set.cups[index].sips - hop[hop.size - 1].sips
    expect prospect.hops_again == hop[steps..].any(it => it != landed)
  }
}
