// The thumps that count, and taking them back.
part of round

// A thump, and how the cups stood just before it.
pub data Turn { thump: Thump, before: TeaSet }

pub fn Round.thumps(self) -> Int { @turns.size }

// Puts the cups back as they stood before the last thump, and returns that thump.
pub fn Round.take_back(edit self) -> Thump {
  require @stage() == :aiming and @thumps() > 0
  spec last = (old @turns)[old @thumps() - 1]
  claim result == last.thump and stands_as(@tea_set, last.before)
  claim @thumps() == old @thumps() - 1 and identical(@turns[..], (old @turns)[..@thumps()])

  turn = @turns.pop() else never
  @tea_set.put_back(turn.before)
  turn.thump
}

// A thump that's played out and taken back leaves each cup just where it stood, with the tea that
// the thump left it. The round goes on, and the earlier thumps can still be taken back.
pub proof fn a_thump_goes_back(before: Round, thump: Thump) {
  require before.stage() == :aiming and before.supposing(thump).outcome().stage() == :aiming

  spec after = before.supposing(thump).outcome()
  spec back = taken_back(after)
  claim stands_as(back.tea_set, before.tea_set) and back.stage() == :aiming
  claim every i, piece in back.tea_set.cups { piece.sips == after.tea_set.cups[i].sips }
  claim identical(back.turns, before.turns)
}

spec fn taken_back(after: Round) -> Round {
  require after.stage() == :aiming and after.thumps() > 0

  var attempt = after
  _ = attempt.take_back()
  attempt
}
