// How a round is scored, and the best score that each room has had.
import json { Json }
import ./round { Round }

pub const most_stars = 3
pub type Stars = Int where 0 <= it <= most_stars

// Each of these earns a star.
pub table Goal  | label: Str {
  serve_all     | "Every cup served"
  make_par      | "Within par"
  spill_nothing | "Not a sip spilled"
}

pub fn Goal.is_met_by(self, attempt: Round) -> Bool {
  claim result
    == (attempt.stage() == :won and match self {
      :serve_all => true
      :make_par => attempt.thumps() <= attempt.level.solution.size
      :spill_nothing => every cup in attempt.tea_set.cups { cup.sips == 5 }
    })

  if attempt.stage() != :won { return false }
  match self {
    :serve_all => true
    :make_par => attempt.thumps() <= attempt.level.par()
    :spill_nothing => attempt.tea_set.spilled() == 0
  }
}

pub fn earned_by(attempt: Round) -> Stars {
  spec made_par = attempt.thumps() <= attempt.level.solution.size
  spec is_all_full = every cup in attempt.tea_set.cups { cup.sips == 5 }
  claim result == match (attempt.stage(), made_par, is_all_full) {
    (:won, true, true) => 3
    (:won, true, false) | (:won, false, true) => 2
    (:won, false, false) => 1
    else => 0
  }

  Goal.all.count(goal => goal.is_met_by(attempt))
}

// Scores are kept by the room's name, so that rooms can be added or reordered.
pub type Scores { best: Map<Text, Stars> = Map() }
pub Scores is Json

pub fn Scores.new() -> Scores { Scores {} }

pub fn Scores.best_in(self, room: Str) -> Stars { @best.get(room) else 0 }

pub fn Scores.record(edit self, room: Str, stars: Stars) {
  claim @best_in(room) == max(stars, old @best_in(room))

  // Playing again never costs a star, in this room or any other.
  claim every other, before in old @best { @best_in(other) >= before }

  // Nor does it earn one for a room that wasn't played.
  claim every other, after in @best { other == room or after == old @best_in(other) }

  if stars > @best_in(room) { @best[room] = stars }
}
