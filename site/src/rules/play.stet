// A round together with the weight that hangs over it. The page changes neither by itself.
import ./level { Level, Thump }
import ./news { News }
import ./round { Round }
import ./vector { Vector }
import ./weight { Weight }

pub type Play { pub readonly attempt: Round, pub readonly ball: Weight }
  // A weight that's falling is never refused when it lands.
  claim if @ball.coming_thump() is some(thump) { @attempt.objection(thump) is none }
  // Nothing that's done during a round puts tea back in a cup, or takes back a thump.
  claim every method { only_goes_on(old @attempt, @attempt) }

spec fn only_goes_on(before: Round, after: Round) -> Bool {
  identical(after.level, before.level)
    and after.thumps >= before.thumps
    and after.tea_set.spilled() >= before.tea_set.spilled()
    and after.tea_set.cups.size == before.tea_set.cups.size
    and every i, piece in after.tea_set.cups { piece.sips <= before.tea_set.cups[i].sips }
}

pub fn Play.new(puzzle: Level) -> Play {
  Play { attempt: Round(puzzle), ball: Weight(puzzle.opening) }
}

pub fn Play.is_ready(self) -> Bool { @attempt.stage() == :aiming and not @ball.is_falling() }

// This does nothing if the thump isn't allowed, or if another is on its way.
pub fn Play.swing(edit self, thump: Thump) {
  claim if old @is_ready() and old @attempt.objection(thump) is none {
    @ball.coming_thump() == thump
  } else {
    identical(self, old self)
  }

  claim identical(@attempt, old @attempt)

  if @is_ready() and @attempt.objection(thump) is none { @ball.release(thump) }
}

// `pull` is how far the player has drawn the weight back. Returns what happened in this step.
pub fn Play.step(edit self, aim: Thump, pull: Vector) -> List<News> {
  // Only another thump can change how a round will stand when the floor is at rest.
  claim (any item in result { item is :thumped(_) })
    or identical(@attempt.outcome(), old @attempt.outcome())

  var happened = List<News>()
  if @ball.step(aim, pull) is some(thump) {
    @attempt.strike(thump) catch _ { never }
    happened.push(:thumped(thump.first()))
  }

  if @attempt.stage() != :shaking { return happened }

  before = @attempt.tea_set.cups
  @attempt.step()
  happened += news.between(before, @attempt.tea_set.cups)
  if @attempt.stage() == :lost { happened.push(:lost) }
  if @attempt.stage() == :won { happened.push(:won) }
  happened
}
