// A round together with the weights that hang over it. The page changes neither by itself.
import ./cup { Cup }
import ./level { Level, Side, Thump }
import ./news { News }
import ./round { Round, Turn }
import ./tea_set { stands_as }
import ./vector { Vector }
import ./weight { Weight, falling_steps }

// A thump that has been swung, and the steps until its first weight lands.
data Coming { thump: Thump, steps_left: Int }

pub type Play {
  pub readonly attempt: Round,
  pub readonly balls: List<Weight>,
  coming: Coming? = none,
}
  // A thump that's been swung soon lands, and is never refused when it does.
  claim if @coming is some(coming) {
    0 < coming.steps_left <= falling_steps and @attempt.refusal(coming.thump) is none
  }
  // No cup gets under the later weight of a pair.
  claim @attempt.will_miss_the_cups()
  // Nothing that's done during a round puts tea back in a cup, not even taking back a thump.
  claim every method { restores_no_tea(old @attempt, @attempt) }
  // Nothing else makes a thump stop counting.
  claim every method except [take_back] { @attempt.thumps() >= old @attempt.thumps() }

spec fn restores_no_tea(before: Round, after: Round) -> Bool {
  identical(after.level, before.level)
    and after.tea_set.spilled() >= before.tea_set.spilled()
    and after.tea_set.cups.size == before.tea_set.cups.size
    and every i, piece in after.tea_set.cups { piece.sips <= before.tea_set.cups[i].sips }
}

pub fn Play.new(puzzle: Level) -> Play {
  Play {
    attempt: Round(puzzle),
    balls: puzzle.opening.sides().map(side => Weight(side, puzzle.opening)),
  }
}

pub fn Play.is_ready(self) -> Bool { @attempt.stage() == :aiming and @coming is none }

// This does nothing if the thump isn't allowed, or if another is on its way.
pub fn Play.swing(edit self, thump: Thump) {
  claim if old @is_ready() and old @attempt.refusal(thump) is none {
    @coming?.thump == thump
  } else {
    identical(self, old self)
  }

  claim identical(@attempt, old @attempt)

  if not @is_ready() or @attempt.refusal(thump) is not none { return }
  @coming = Coming { thump, steps_left: falling_steps }
  for edit ball in @balls { ball.release(thump) }
}

pub fn Play.can_take_back(self) -> Bool { @is_ready() and @attempt.thumps() > 0 }

// Returns the thump that was taken back. This does nothing if there's none that can be.
pub fn Play.take_back(edit self) -> Thump? {
  claim (result is not none)
    == (old @attempt.stage() == :aiming and old @coming is none and old @attempt.thumps() > 0)
  claim if result is some(thump) {
    last = (old @attempt.turns)[old @attempt.thumps() - 1]
    thump == last.thump
      and stands_as(@attempt.tea_set, last.before)
      and identical(@attempt.turns + [last], old @attempt.turns)
  } else {
    identical(self, old self)
  }

  if @can_take_back() { @attempt.take_back() } else { none }
}

// `pull` is how far the player has drawn the chosen weight back. Returns what happened in this
// step.
pub fn Play.step(edit self, aim: Thump, chosen: Side, pull: Vector) -> List<News> {
  // Only a step that lands another thump changes how the round will stand at rest.
  claim @attempt.thumps() > old @attempt.thumps()
    or identical(@attempt.outcome(), old @attempt.outcome())

  // A thump that's been swung lands on time and just as it was, whatever is aimed at meanwhile.
  claim match old @coming {
    some(coming) if coming.steps_left > 1 => @coming
        == Coming { ..coming, steps_left: coming.steps_left - 1 }
      and identical(@attempt, old @attempt)
    some(coming) => @coming is none
      and identical(@attempt.outcome(), (old @attempt).supposing(coming.thump).outcome())
    none => @coming is none and @attempt.thumps() == old @attempt.thumps()
  }

  // What's kept for taking back is the thump that was swung, and the cups as it found them.
  claim if old @coming is some(coming) and coming.steps_left == 1 {
    turn = Turn { thump: coming.thump, before: old @attempt.tea_set }
    identical(@attempt.turns, old @attempt.turns + [turn])
  } else {
    identical(@attempt.turns, old @attempt.turns)
  }

  // No weight ever lands within 9 cells of a cup.
  claim every item in result { is_off_the_cups(item, old @attempt.tea_set.cups) }

  sway(edit @balls, aim, chosen, pull)

  var happened = List<News>()
  if @coming.take() is some(coming) {
    if coming.steps_left > 1 {
      @coming = Coming { ..coming, steps_left: coming.steps_left - 1 }
      return happened
    }

    @attempt.strike(coming.thump) catch _ { never }
    prove is_off_the_cups(:thumped(coming.thump.first()), old @attempt.tea_set.cups)
    happened.push(:thumped(coming.thump.first()))
  }

  prove identical(@attempt.tea_set.cups, old @attempt.tea_set.cups)
  if @attempt.stage() == :shaking { happened += shake(edit @attempt) }
  happened
}

fn sway(edit balls: [Weight], aim: Thump, chosen: Side, pull: Vector) {
  for edit ball in balls {
    ball.step(aim, if ball.side == chosen { pull } else { Vector {} })
  }
}

fn shake(edit attempt: Round) -> List<News> {
  require attempt.stage() == :shaking
  proved require attempt.will_miss_the_cups()
  claim attempt.will_miss_the_cups() and identical(attempt.outcome(), old attempt.outcome())
  claim restores_no_tea(old attempt, attempt) and identical(attempt.turns, old attempt.turns)
  claim every item in result { is_off_the_cups(item, old attempt.tea_set.cups) }

  var happened = List<News>()
  if attempt.due_blow() is some(blow) { happened.push(:thumped(blow)) }

  before = attempt.tea_set.cups
  attempt.step()
  happened += news.between(before, attempt.tea_set.cups)
  if attempt.stage() == :lost { happened.push(:lost) }
  if attempt.stage() == :won { happened.push(:won) }
  happened
}

spec fn is_off_the_cups(item: News, cups: [Cup]) -> Bool {
  if item is :thumped(blow) {
    not any piece in cups { piece.position.distance_to(blow.spot.center()) < 9.0 }
  }
}
