import ./helpers { continued, played, simple }
import ./levels
import ./vector { Vector }

fn forecast_for(attempt: Round, thump: Thump) -> Forecast {
  of(attempt, thump) else panic("the thump is allowed")
}

test "the outlook follows the force" {
  (force, outlook) =
    each((15, Outlook.stays), (22, Outlook.hops), (33, Outlook.lands), (45, Outlook.spills))
  expect forecast_for(Round(simple), Thump(40, 40, force)).prospects[0].outlook() == outlook
}

test "a second hop is announced, but not shown" {
  by_the_wall = Level { ..simple, cups: [(:teacup, Vector(8.0, 40.0))] }
  prospect = forecast_for(Round(by_the_wall), Thump(25, 40, 35)).prospects[0]
  expect prospect.outlook() == :echoes
  expect prospect.landing?.position
    != played(by_the_wall, [Thump(25, 40, 35)]).tea_set.cups[0].position
}

test "a refused thump has no forecast" { expect of(Round(simple), Thump(60, 40, 30)) is none }

test "the map of jolts is about the thump's force at twenty cells, and weaker further off" {
  jolts = forecast_for(Round(simple), Thump(40, 40, 30)).jolts
  expect floor.sample(jolts, Vector(60.0, 40.0)).is_near(30.0, 1.0)
  expect floor.sample(jolts, Vector(80.0, 30.0)) < 20.0
}

test "a cup isn't forecast to spill more than it has left" {
  attempt = played(Level { ..simple, saucers: [] }, [Thump(40, 40, 42)])
  expect attempt.tea_set.cups[0].sips == 4
  expect forecast_for(attempt, Thump(75, 40, 100)).prospects[0].landing?.spill == 4
}

test "what's forecast partway through a round comes true" (thump: Thump) {
  set_time_limit(120s)
  puzzle = levels.all[9]
  start = played(puzzle, [puzzle.solution[0]])
  expect start.tea_set.served() == 1
  foreseen = of(start, thump) else return
  end = continued(start, [thump])
  for index, prospect in foreseen.prospects {
    (before, after) = (start.tea_set.cups[index], end.tea_set.cups[index])
    spill = before.sips - after.sips
    match prospect.landing {
      none => expect after == before
      some(landing) if prospect.hops_again => expect spill >= landing.spill
      some(landing) => expect landing
        == Landing { position: after.position, is_served: after.is_served(), spill }
    }
  }
}
