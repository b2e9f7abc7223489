// The stars that this browser has earned.
import storage
import ./rules/levels
import ./rules/round { Round }
import ./rules/stars { Scores }

live saved = storage.slot("scores", Scores())

// The best score for each level, in order.
pub live best = levels.all.map(puzzle => @saved.value.best_in(puzzle.name))

pub fn first_unserved() -> levels.Index { @best.find(0) else 0 }

pub fn record(attempt: Round) {
  (room, earned) = (attempt.level.name, stars.earned_by(attempt))
  @saved.change(scores => scores.record(room, earned))
}
