import ./helpers { simple }
import ./level { Thump }
import ./round { Round }

test "a sloppy hop is one toss, one landing and one spill" {
  var attempt = Round(simple), heard = List<News>()
  attempt.strike(Thump(40, 40, 42))
  while attempt.stage() == :shaking {
    before = attempt.tea_set.cups
    attempt.step()
    heard += between(before, attempt.tea_set.cups)
  }

  expect heard is [:tossed(_), :landed(_, _), :spilled(_, 1)]
}
