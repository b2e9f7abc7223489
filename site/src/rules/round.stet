// One try at a level. The player thumps, the floor shakes for a while, and they thump again.
import ./cup { longest_hop }
import ./floor { Floor, steps_per_second }
import ./level { Blow, Level, Side, Spot, Thump, longest_gap }
import ./room { Room }
import ./tea_set {
  TeaSet, comes_down, is_in_room, keeps_off_walls, lands_on_time, moves_fairly, serves_fairly,
  spills_fairly, stands_as,
}

part round/marks, round/shaking, round/turns

// A round is won when every cup is served, and lost if one runs dry.
pub type Stage = aiming | shaking | won | lost

pub type Round {
  pub readonly level: Level,
  pub readonly floor: Floor,
  pub readonly tea_set: TeaSet,
  // The thumps that count, oldest first.
  pub readonly turns: List<Turn> = [],
  motion: Motion = :at_rest,
}
  // Every thump is over within four seconds of its first landing.
  claim if @motion is :awaiting(_, steps_left) { 0 <= steps_left <= longest_gap }
  claim if @motion is :ringing(steps) { 0 <= steps < 4 * steps_per_second - longest_gap }
  // That's because no cup is tossed once the floor has been stopped.
  claim if @motion is :ringing(steps) {
    every piece in @tea_set.cups {
      steps + piece.most_steps_to_landing() <= shaking_steps + longest_hop
    }
  }
  // Each thump begins from rest, as its forecast supposes.
  claim if @motion is :at_rest {
    @floor.is_still() and every piece in @tea_set.cups { not piece.is_airborne() }
  }
  // No cup ever leaves the room.
  claim identical(@tea_set.saucers, @level.saucers)
  claim if has_crockery_inside(@level) {
    every piece in @tea_set.cups { is_in_room(piece.position, @level.room) }
  }
  // Every thump that counts can be taken back, to places where the cups could stand.
  claim every turn in @turns {
    turn.before.cups.size == @tea_set.cups.size and stands_in(turn.before, @level)
  }

spec fn stands_in(set: TeaSet, puzzle: Level) -> Bool {
  identical(set.saucers, puzzle.saucers)
    and (every piece in set.cups { not piece.is_airborne() })
    and if has_crockery_inside(puzzle) {
      every piece in set.cups { is_in_room(piece.position, puzzle.room) }
    }
}

// Crockery is every cup and saucer.
pub fn has_crockery_inside(puzzle: Level) -> Bool {
  puzzle.cups.all(((_, place)) => is_in_room(place, puzzle.room))
    and puzzle.saucers.all(place => is_in_room(place, puzzle.room))
}

pub fn Round.new(puzzle: Level) -> Round {
  claim identical(result.level, puzzle)
  claim result.thumps() == 0 and result.tea_set.spilled() == 0

  Round { level: puzzle, floor: Floor(puzzle.room), tea_set: TeaSet(puzzle.cups, puzzle.saucers) }
}

pub fn Round.stage(self) -> Stage {
  // Once the floor is at rest, a dry cup always loses, and otherwise serving them all always wins.
  // So nobody wins with a cup that's empty or off its saucer.
  spec is_at_rest = @motion is :at_rest
  spec has_dry_cup = any cup in @tea_set.cups { cup.sips == 0 }
  spec is_all_served = every cup in @tea_set.cups { cup.footing is :saucer(_) }
  claim (result == :shaking) == not is_at_rest
  claim (result == :lost) == (is_at_rest and has_dry_cup)
  claim (result == :won) == (is_at_rest and is_all_served and not has_dry_cup)

  if @motion is not :at_rest { return :shaking }
  if @tea_set.cups.any(cup => cup.sips == 0) { return :lost }
  if @tea_set.cups.all(cup => cup.is_served()) { :won } else { :aiming }
}
