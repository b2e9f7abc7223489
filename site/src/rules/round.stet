// One try at a level. The player thumps, the floor shakes for a while, and they thump again.
import ./cup { longest_hop }
import ./floor { Floor, steps_per_second }
import ./level { Blow, Level, Side, Spot, Thump, longest_gap }
import ./room { Room }
import ./tea_set {
  TeaSet, comes_down, is_in_room, keeps_off_walls, lands_on_time, moves_fairly, serves_fairly,
  spills_fairly, stands_as,
}

const weight_radius = 4.0

// The weight has to land at least this far from the middle of any cup or saucer.
const crockery_margin = 9.0

// After a thump's last landing the floor rings freely, and is then muffled until it's still.
const ringing_steps = 2 * steps_per_second
const shaking_steps = ringing_steps + 50
const muffling = 0.94

// What can be wrong with a weight's mark, or with swinging at all.
pub type Fault = not_now | wrong_weights | off_the_floor | out_of_reach | near_crockery | over_a_cup

// Why a thump is refused, and which weight is at fault.
pub data Refusal { side: Side, fault: Fault }

// A round is won when every cup is served, and lost if one runs dry.
pub type Stage = aiming | shaking | won | lost

// The floor's time doesn't begin to run out until both weights of a pair have landed.
type Motion = at_rest | awaiting(later_blow: Blow, steps_left: Int) | ringing(steps_taken: Int)

// A thump, and how the cups stood just before it.
pub data Turn { thump: Thump, before: TeaSet }

pub type Round {
  pub readonly level: Level,
  pub readonly floor: Floor,
  pub readonly tea_set: TeaSet,
  // The thumps that count, oldest first.
  pub readonly turns: List<Turn> = [],
  motion: Motion = :at_rest,
}
  // Every thump is over within four seconds of its first landing.
  claim if @motion is :awaiting(_, steps_left) { 0 <= steps_left <= longest_gap }
  claim if @motion is :ringing(steps) { 0 <= steps < 4 * steps_per_second - longest_gap }
  // That's because no cup is tossed once the floor has been stopped.
  claim if @motion is :ringing(steps) {
    every piece in @tea_set.cups {
      steps + piece.most_steps_to_landing() <= shaking_steps + longest_hop
    }
  }
  // Each thump begins from rest, as its forecast supposes.
  claim if @motion is :at_rest {
    @floor.is_still() and every piece in @tea_set.cups { not piece.is_airborne() }
  }
  // No cup ever leaves the room.
  claim identical(@tea_set.saucers, @level.saucers)
  claim if has_crockery_inside(@level) {
    every piece in @tea_set.cups { is_in_room(piece.position, @level.room) }
  }
  // Every thump that counts can be taken back, to places where the cups could stand.
  claim every turn in @turns {
    turn.before.cups.size == @tea_set.cups.size and stands_in(turn.before, @level)
  }

spec fn stands_in(set: TeaSet, puzzle: Level) -> Bool {
  identical(set.saucers, puzzle.saucers)
    and (every piece in set.cups { not piece.is_airborne() })
    and if has_crockery_inside(puzzle) {
      every piece in set.cups { is_in_room(piece.position, puzzle.room) }
    }
}

// Crockery is every cup and saucer.
pub fn has_crockery_inside(puzzle: Level) -> Bool {
  puzzle.cups.all(((_, place)) => is_in_room(place, puzzle.room))
    and puzzle.saucers.all(place => is_in_room(place, puzzle.room))
}

pub fn Round.new(puzzle: Level) -> Round {
  claim identical(result.level, puzzle)
  claim result.thumps() == 0 and result.tea_set.spilled() == 0

  Round { level: puzzle, floor: Floor(puzzle.room), tea_set: TeaSet(puzzle.cups, puzzle.saucers) }
}

pub fn Round.thumps(self) -> Int { @turns.size }

pub fn Round.stage(self) -> Stage {
  // Once the floor is at rest, a dry cup always loses, and otherwise serving them all always wins.
  // So nobody wins with a cup that's empty or off its saucer.
  spec is_at_rest = @motion is :at_rest
  spec has_dry_cup = any cup in @tea_set.cups { cup.sips == 0 }
  spec is_all_served = every cup in @tea_set.cups { cup.footing is :saucer(_) }
  claim (result == :shaking) == not is_at_rest
  claim (result == :lost) == (is_at_rest and has_dry_cup)
  claim (result == :won) == (is_at_rest and is_all_served and not has_dry_cup)

  if @motion is not :at_rest { return :shaking }
  if @tea_set.cups.any(cup => cup.sips == 0) { return :lost }
  if @tea_set.cups.all(cup => cup.is_served()) { :won } else { :aiming }
}

// This is none if a weight may have its mark here.
pub fn Round.mark_fault(self, side: Side, spot: Spot) -> Fault? {
  // The weight lands just where it's inside the tape, and clear of the walls and the crockery.
  spec tape = match (@level.reach, side) {
    (:single(zone), _) | (:pair(zone, _), :left) | (:pair(_, zone), :right) => zone
  }

  spec is_inside_tape =
    tape.left <= spot.column <= tape.right and tape.back <= spot.row <= tape.front
  spec is_clear = not (@level.room.clearance(spot.center()).distance < 4.0
    or (any cup in @tea_set.cups { cup.position.distance_to(spot.center()) < 9.0 })
    or (any saucer in @tea_set.saucers { saucer.distance_to(spot.center()) < 9.0 }))
  claim (result is none) == (@stage() == :aiming and is_inside_tape and is_clear)
  claim never panics

  if @stage() != :aiming { return :not_now }
  center = spot.center()
  if @level.room.clearance(center).distance < weight_radius { return :off_the_floor }
  if not @level.reach.zone(side).has(spot) { return :out_of_reach }

  crockery = @tea_set.positions()
  if crockery.any(piece => piece.distance_to(center) < crockery_margin) {
    :near_crockery
  } else {
    none
  }
}

// This is none if the thump is allowed.
pub fn Round.refusal(self, thump: Thump) -> Refusal? {
  claim (result is none) == match (@level.reach, thump) {
    (:single(_), :single(blow)) => @mark_fault(:left, blow.spot) is none
    (:pair(_, _), :pair(pair)) => @mark_fault(:left, pair.left.spot) is none
      and @mark_fault(:right, pair.right.spot) is none
      and @supposing(thump).will_miss_the_cups()
    else => false
  }

  claim never panics

  if thump.is_pair() != (@level.reach is :pair(_, _)) {
    return Refusal { side: :left, fault: :wrong_weights }
  }

  for side in thump.sides() {
    if @mark_fault(side, thump.blow(side).spot) is some(fault) { return Refusal { side, fault } }
  }

  if @would_hit_a_cup(thump) {
    return Refusal { side: thump.later_side(), fault: :over_a_cup }
  }

  none
}

// Whether no cup, standing or in the air, is within 9 cells of a mark after so many more steps.
spec fn is_clear_after(steps: Int, mark: Spot, boards: Floor, set: TeaSet, plan: Room) -> Bool {
  decreases steps

  if steps <= 0 {
    return not any cup in set.cups { cup.position.distance_to(mark.center()) < 9.0 }
  }

  var moved = set
  moved.step(stepped(boards), plan)
  is_clear_after(steps - 1, mark, stepped(boards), moved, plan)
}

// If a pair's later weight is on its way, its mark will be clear of cups as it lands.
pub spec fn Round.will_miss_the_cups(self) -> Bool {
  if @motion is :awaiting(blow, steps_left) {
    is_clear_after(steps_left, blow.spot, @floor, @tea_set, @level.room)
  }
}

// Plays a copy of the floor and the cups up to the later landing, to see where the cups are then.
fn Round.would_hit_a_cup(self, thump: Thump) -> Bool {
  spec is_clear = is_clear_after(
    thump.gap().abs(),
    thump.blow(thump.later_side()).spot,
    dented(@floor, thump.first()),
    @tea_set,
    @level.room,
  )
  claim result == (thump.is_pair() and not is_clear)

  mark = thump.later()?.spot else return false
  var boards = @floor, set = @tea_set
  boards.dent(thump.first().spot.center(), F64(thump.first().force))
  for step in 0..thump.gap().abs() {
    invariant is_clear_after(thump.gap().abs() - step, mark, boards, set, @level.room) == is_clear

    boards.step()
    set.step(boards, @level.room)
  }

  set.cups.any(cup => cup.position.distance_to(mark.center()) < crockery_margin)
}

// Lands the first weight of a thump that's allowed. A pair's other follows by itself, as the round
// is stepped.
pub fn Round.strike(edit self, thump: Thump) {
  // The weight itself never moves a cup or changes its tea. Only the waves do.
  claim identical(@tea_set, old @tea_set)
  claim fails == (old @refusal(thump) is not none)
  claim if fails { identical(self, old self) } else { @thumps() == old @thumps() + 1 }
  claim if succeeds {
    identical(self, (old self).supposing(thump)) and @will_miss_the_cups()
  }

  claim if succeeds {
    not any cup in @tea_set.cups { cup.position.distance_to(thump.first().spot.center()) < 9.0 }
  }

  if @refusal(thump) is some(refusal) { fail refusal.fault }
  self = @supposing(thump)
}

// A new round in which a thump has just landed, for the forecast of one that's been allowed.
pub fn Round.rehearsing(puzzle: Level, thump: Thump) -> Round { Round(puzzle).supposing(thump) }

// What the round would be as a thump's first weight landed, whether or not it's allowed.
pub fn Round.supposing(take self, thump: Thump) -> Round {
  proved require @motion is :at_rest

  // One weight lands now, and a pair's other is due after just the gap that was chosen.
  claim identical(result.floor, dented(@floor, thump.first()))
  claim match thump {
    :single(blow) => thump.first() == blow and result.motion == :ringing(0)
    :pair(pair) if pair.gap <= 0 =>
      thump.first() == pair.left and result.motion == :awaiting(pair.right, -pair.gap)
    :pair(pair) => thump.first() == pair.right and result.motion == :awaiting(pair.left, pair.gap)
  }

  @floor.dent(thump.first().spot.center(), F64(thump.first().force))
  @turns.push(Turn { thump, before: @tea_set })
  @motion = if thump.later() is some(blow) {
    :awaiting(blow, thump.gap().abs())
  } else {
    :ringing(0)
  }

  self
}

// Puts the cups back as they stood before the last thump, and returns that thump.
pub fn Round.take_back(edit self) -> Thump {
  require @stage() == :aiming and @thumps() > 0
  spec last = (old @turns)[old @thumps() - 1]
  claim result == last.thump and stands_as(@tea_set, last.before)
  claim @thumps() == old @thumps() - 1 and identical(@turns[..], (old @turns)[..@thumps()])

  turn = @turns.pop() else never
  @tea_set.put_back(turn.before)
  turn.thump
}

// A thump that's played out and taken back leaves each cup just where it stood, with the tea that
// the thump left it. The round goes on, and the earlier thumps can still be taken back.
pub proof fn a_thump_goes_back(before: Round, thump: Thump) {
  require before.stage() == :aiming and before.supposing(thump).outcome().stage() == :aiming

  spec after = before.supposing(thump).outcome()
  spec back = taken_back(after)
  claim stands_as(back.tea_set, before.tea_set) and back.stage() == :aiming
  claim every i, piece in back.tea_set.cups { piece.sips == after.tea_set.cups[i].sips }
  claim identical(back.turns, before.turns)
}

spec fn taken_back(after: Round) -> Round {
  require after.stage() == :aiming and after.thumps() > 0

  var attempt = after
  _ = attempt.take_back()
  attempt
}

spec fn dented(before: Floor, blow: Blow) -> Floor {
  var boards = before
  boards.dent(blow.spot.center(), F64(blow.force))
  boards
}

spec fn stepped(before: Floor) -> Floor {
  var boards = before
  boards.step()
  boards
}

// A pair's later blow, if it lands as the next step begins.
pub fn Round.due_blow(self) -> Blow? {
  claim if result is some(blow) and @will_miss_the_cups() {
    not any cup in @tea_set.cups { cup.position.distance_to(blow.spot.center()) < 9.0 }
  }

  if @motion is :awaiting(blow, 0) { blow } else { none }
}

pub spec fn Round.most_steps_left(self) -> Int {
  longest_ringing = 4 * steps_per_second - longest_gap
  match @motion {
    :at_rest => 0
    :awaiting(_, steps_left) => steps_left + longest_ringing
    :ringing(steps) => longest_ringing - steps
  }
}

pub fn Round.step(edit self) {
  require @motion is not :at_rest
  claim never panics
  claim @tea_set.cups.size == old @tea_set.cups.size
  claim every i in 0..@tea_set.cups.size {
    moves_fairly((old @tea_set.cups)[i], @tea_set.cups[i], @floor)
  }

  claim every i in 0..@tea_set.cups.size {
    spills_fairly((old @tea_set.cups)[i], @tea_set.cups[i], @floor)
  }

  claim every i in 0..@tea_set.cups.size {
    keeps_off_walls((old @tea_set.cups)[i], @tea_set.cups[i], @level.room)
  }

  claim every i in 0..@tea_set.cups.size { serves_fairly(old @tea_set, @tea_set, i) }
  claim every i in 0..@tea_set.cups.size {
    comes_down((old @tea_set.cups)[i], @tea_set.cups[i])
      and lands_on_time(old @tea_set, @tea_set, i)
  }

  // Whatever the numbers for lift are, boards that are still or sinking never disturb a cup.
  claim every i, before in old @tea_set.cups {
    if not before.is_airborne() and @floor.speed_at(before.position) <= 0.0 {
      identical(@tea_set.cups[i], before)
    }
  }

  claim @tea_set.spilled() >= old @tea_set.spilled()
  claim identical(@turns, old @turns)
  claim if old @will_miss_the_cups() { @will_miss_the_cups() }

  // The later weight of a pair waits out its gap, and then dents the floor on top of its ripples.
  claim match old @motion {
    :awaiting(blow, 0) =>
      @motion == :ringing(1) and identical(@floor, stepped(dented(old @floor, blow)))
    :awaiting(blow, steps_left) =>
      @motion == :awaiting(blow, steps_left - 1) and identical(@floor, stepped(old @floor))
    :ringing(steps) => @motion == :ringing(steps + 1) or @motion == :at_rest
    :at_rest => false
  }

  claim 0 <= @most_steps_left() < old @most_steps_left()

  if @due_blow() is some(blow) {
    @floor.dent(blow.spot.center(), F64(blow.force))
    @motion = :ringing(0)
  }

  @motion = match @motion {
    :awaiting(blow, steps_left) => :awaiting(blow, steps_left - 1)
    :ringing(steps) => :ringing(steps + 1)
    :at_rest => never
  }

  is_time_up = @motion is :ringing(steps) and steps >= shaking_steps
  @floor.step()
  if is_time_up {
    @floor.stop()
  } else if @motion is :ringing(steps) and steps > ringing_steps {
    @floor.muffle(muffling)
  }

  @tea_set.step(@floor, @level.room)
  if is_time_up and not @tea_set.cups.any(cup => cup.is_airborne()) { @motion = :at_rest }
}

// What the round will be once the floor is at rest.
pub fn Round.outcome(take self) -> Round {
  claim result.stage() != :shaking
  claim @stage() == :shaking or identical(result, self)
  claim identical(result.turns, @turns)
  decreases @most_steps_left()

  if @stage() != :shaking { return self }
  @step()
  @outcome()
}
