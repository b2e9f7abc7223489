import ./helpers { played, simple }
import ./level { Level }
import ./levels
import ./vector { Vector }

fn forecast_for(attempt: Round, thump: Thump) -> Forecast {
  of(attempt, thump) else panic("the thump is allowed")
}

test "the outlook follows the force" {
  (force, outlook) =
    each((15, Outlook.stays), (22, Outlook.hops), (33, Outlook.lands), (45, Outlook.spills))
  expect forecast_for(Round(simple), Thump(40, 40, force)).prospects[0].outlook() == outlook
}

test "a second hop is announced, but not shown" {
  by_the_wall = Level { ..simple, cups: [(:teacup, Vector(8.0, 40.0))] }
  prospect = forecast_for(Round(by_the_wall), Thump(25, 40, 35)).prospects[0]
  expect prospect.outlook() == :echoes
  expect prospect.landed != played(by_the_wall, [Thump(25, 40, 35)]).tea_set.cups[0]
}

test "a refused thump has no forecast" { expect of(Round(simple), Thump(60, 40, 30)) is none }

test "the map of jolts is about the thump's force at twenty cells, and weaker further off" {
  jolts = forecast_for(Round(simple), Thump(40, 40, 30)).jolts
  expect floor.sample(jolts, Vector(60.0, 40.0)).is_near(30.0, 1.0)
  expect floor.sample(jolts, Vector(80.0, 30.0)) < 20.0
}

test "what a forecast says comes true" (thump: Thump) {
  set_time_limit(120s)
  puzzle = levels.all[9]
  start = Round(puzzle)
  foreseen = of(start, thump) else return
  end = played(puzzle, [thump])
  for index, prospect in foreseen.prospects {
    (before, after) = (start.tea_set.cups[index], end.tea_set.cups[index])
    match prospect.outlook() {
      :stays => expect after == before
      :hops => expect prospect.landed == after and not after.is_served() and after.spilled() == 0
      :lands => expect prospect.landed == after and after.is_served() and after.spilled() == 0
      :echoes => expect prospect.landed?.sips == before.sips
      :spills => expect after.spilled() >= prospect.spill > 0
    }
  }
}
