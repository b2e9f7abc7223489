// A thump, from its first landing until everything is at rest.
part of round

// After a thump's last landing the floor rings freely, and is then muffled until it's still.
const ringing_steps = 2 * steps_per_second
const shaking_steps = ringing_steps + 50
const muffling = 0.94

// The floor's time doesn't begin to run out until both weights of a pair have landed.
type Motion = at_rest | awaiting(later_blow: Blow, steps_left: Int) | ringing(steps_taken: Int)

// Lands the first weight of a thump that's allowed. A pair's other follows by itself, as the round
// is stepped.
pub fn Round.strike(edit self, thump: Thump) {
  // The weight itself never moves a cup or changes its tea. Only the waves do.
  claim identical(@tea_set, old @tea_set)
  claim fails == (old @refusal(thump) is not none)
  claim if fails { identical(self, old self) } else { @thumps() == old @thumps() + 1 }
  claim if succeeds {
    identical(self, (old self).supposing(thump)) and @will_miss_the_cups()
  }

  claim if succeeds {
    not any cup in @tea_set.cups { cup.position.distance_to(thump.first().spot.center()) < 9.0 }
  }

  if @refusal(thump) is some(refusal) { fail refusal.fault }
  self = @supposing(thump)
}

// A new round in which a thump has just landed, for the forecast of one that's been allowed.
pub fn Round.rehearsing(puzzle: Level, thump: Thump) -> Round { Round(puzzle).supposing(thump) }

// What the round would be as a thump's first weight landed, whether or not it's allowed.
pub fn Round.supposing(take self, thump: Thump) -> Round {
  proved require @motion is :at_rest

  // One weight lands now, and a pair's other is due after just the gap that was chosen.
  claim identical(result.floor, dented(@floor, thump.first()))
  claim match thump {
    :single(blow) => thump.first() == blow and result.motion == :ringing(0)
    :pair(pair) if pair.gap <= 0 =>
      thump.first() == pair.left and result.motion == :awaiting(pair.right, -pair.gap)
    :pair(pair) => thump.first() == pair.right and result.motion == :awaiting(pair.left, pair.gap)
  }

  @floor.dent(thump.first().spot.center(), F64(thump.first().force))
  @turns.push(Turn { thump, before: @tea_set })
  @motion = if thump.later() is some(blow) {
    :awaiting(blow, thump.gap().abs())
  } else {
    :ringing(0)
  }

  self
}

spec fn dented(before: Floor, blow: Blow) -> Floor {
  var boards = before
  boards.dent(blow.spot.center(), F64(blow.force))
  boards
}

spec fn stepped(before: Floor) -> Floor {
  var boards = before
  boards.step()
  boards
}

// A pair's later blow, if it lands as the next step begins.
pub fn Round.due_blow(self) -> Blow? {
  claim if result is some(blow) and @will_miss_the_cups() {
    not any cup in @tea_set.cups { cup.position.distance_to(blow.spot.center()) < 9.0 }
  }

  if @motion is :awaiting(blow, 0) { blow } else { none }
}

pub spec fn Round.most_steps_left(self) -> Int {
  longest_ringing = 4 * steps_per_second - longest_gap
  match @motion {
    :at_rest => 0
    :awaiting(_, steps_left) => steps_left + longest_ringing
    :ringing(steps) => longest_ringing - steps
  }
}

pub fn Round.step(edit self) {
  require @motion is not :at_rest
  claim never panics
  claim @tea_set.cups.size == old @tea_set.cups.size
  claim every i in 0..@tea_set.cups.size {
    moves_fairly((old @tea_set.cups)[i], @tea_set.cups[i], @floor)
  }

  claim every i in 0..@tea_set.cups.size {
    spills_fairly((old @tea_set.cups)[i], @tea_set.cups[i], @floor)
  }

  claim every i in 0..@tea_set.cups.size {
    keeps_off_walls((old @tea_set.cups)[i], @tea_set.cups[i], @level.room)
  }

  claim every i in 0..@tea_set.cups.size { serves_fairly(old @tea_set, @tea_set, i) }
  claim every i in 0..@tea_set.cups.size {
    comes_down((old @tea_set.cups)[i], @tea_set.cups[i])
      and lands_on_time(old @tea_set, @tea_set, i)
  }

  // Whatever the numbers for lift are, boards that are still or sinking never disturb a cup.
  claim every i, before in old @tea_set.cups {
    if not before.is_airborne() and @floor.speed_at(before.position) <= 0.0 {
      identical(@tea_set.cups[i], before)
    }
  }

  claim @tea_set.spilled() >= old @tea_set.spilled()
  claim identical(@turns, old @turns)
  claim if old @will_miss_the_cups() { @will_miss_the_cups() }

  // The later weight of a pair waits out its gap, and then dents the floor on top of its ripples.
  claim match old @motion {
    :awaiting(blow, 0) =>
      @motion == :ringing(1) and identical(@floor, stepped(dented(old @floor, blow)))
    :awaiting(blow, steps_left) =>
      @motion == :awaiting(blow, steps_left - 1) and identical(@floor, stepped(old @floor))
    :ringing(steps) => @motion == :ringing(steps + 1) or @motion == :at_rest
    :at_rest => false
  }

  claim 0 <= @most_steps_left() < old @most_steps_left()

  if @due_blow() is some(blow) {
    @floor.dent(blow.spot.center(), F64(blow.force))
    @motion = :ringing(0)
  }

  @motion = match @motion {
    :awaiting(blow, steps_left) => :awaiting(blow, steps_left - 1)
    :ringing(steps) => :ringing(steps + 1)
    :at_rest => never
  }

  is_time_up = @motion is :ringing(steps) and steps >= shaking_steps
  @floor.step()
  if is_time_up {
    @floor.stop()
  } else if @motion is :ringing(steps) and steps > ringing_steps {
    @floor.muffle(muffling)
  }

  @tea_set.step(@floor, @level.room)
  if is_time_up and not @tea_set.cups.any(cup => cup.is_airborne()) { @motion = :at_rest }
}

// What the round will be once the floor is at rest.
pub fn Round.outcome(take self) -> Round {
  claim result.stage() != :shaking
  claim @stage() == :shaking or identical(result, self)
  claim identical(result.turns, @turns)
  decreases @most_steps_left()

  if @stage() != :shaking { return self }
  @step()
  @outcome()
}
