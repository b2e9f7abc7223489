// Where a weight may land, and why a thump is refused.
part of round

const weight_radius = 4.0

// The weight has to land at least this far from the middle of any cup or saucer.
const crockery_margin = 9.0

// What can be wrong with a weight's mark, or with swinging at all.
pub type Fault = not_now | wrong_weights | off_the_floor | out_of_reach | near_crockery | over_a_cup

// Why a thump is refused, and which weight is at fault.
pub data Refusal { side: Side, fault: Fault }

// This is none if a weight may have its mark here.
pub fn Round.mark_fault(self, side: Side, spot: Spot) -> Fault? {
  // The weight lands just where it's inside the tape, and clear of the walls and the crockery.
  spec tape = match (@level.reach, side) {
    (:single(zone), _) | (:pair(zone, _), :left) | (:pair(_, zone), :right) => zone
  }

  spec is_inside_tape =
    tape.left <= spot.column <= tape.right and tape.back <= spot.row <= tape.front
  spec is_clear = not (@level.room.clearance(spot.center()).distance < 4.0
    or (any cup in @tea_set.cups { cup.position.distance_to(spot.center()) < 9.0 })
    or (any saucer in @tea_set.saucers { saucer.distance_to(spot.center()) < 9.0 }))
  claim (result is none) == (@stage() == :aiming and is_inside_tape and is_clear)
  claim never panics

  if @stage() != :aiming { return :not_now }
  center = spot.center()
  if @level.room.clearance(center).distance < weight_radius { return :off_the_floor }
  if not @level.reach.zone(side).has(spot) { return :out_of_reach }

  crockery = @tea_set.positions()
  if crockery.any(piece => piece.distance_to(center) < crockery_margin) {
    :near_crockery
  } else {
    none
  }
}

// This is none if the thump is allowed.
pub fn Round.refusal(self, thump: Thump) -> Refusal? {
  claim (result is none) == match (@level.reach, thump) {
    (:single(_), :single(blow)) => @mark_fault(:left, blow.spot) is none
    (:pair(_, _), :pair(pair)) => @mark_fault(:left, pair.left.spot) is none
      and @mark_fault(:right, pair.right.spot) is none
      and @supposing(thump).will_miss_the_cups()
    else => false
  }

  claim never panics

  if thump.is_pair() != (@level.reach is :pair(_, _)) {
    return Refusal { side: :left, fault: :wrong_weights }
  }

  for side in thump.sides() {
    if @mark_fault(side, thump.blow(side).spot) is some(fault) { return Refusal { side, fault } }
  }

  if @would_hit_a_cup(thump) {
    return Refusal { side: thump.later_side(), fault: :over_a_cup }
  }

  none
}

// Whether no cup, standing or in the air, is within 9 cells of a mark after so many more steps.
spec fn is_clear_after(steps: Int, mark: Spot, boards: Floor, set: TeaSet, plan: Room) -> Bool {
  decreases steps

  if steps <= 0 {
    return not any cup in set.cups { cup.position.distance_to(mark.center()) < 9.0 }
  }

  var moved = set
  moved.step(stepped(boards), plan)
  is_clear_after(steps - 1, mark, stepped(boards), moved, plan)
}

// If a pair's later weight is on its way, its mark will be clear of cups as it lands.
pub spec fn Round.will_miss_the_cups(self) -> Bool {
  if @motion is :awaiting(blow, steps_left) {
    is_clear_after(steps_left, blow.spot, @floor, @tea_set, @level.room)
  }
}

// Plays a copy of the floor and the cups up to the later landing, to see where the cups are then.
fn Round.would_hit_a_cup(self, thump: Thump) -> Bool {
  spec is_clear = is_clear_after(
    thump.gap().abs(),
    thump.blow(thump.later_side()).spot,
    dented(@floor, thump.first()),
    @tea_set,
    @level.room,
  )
  claim result == (thump.is_pair() and not is_clear)

  mark = thump.later()?.spot else return false
  var boards = @floor, set = @tea_set
  boards.dent(thump.first().spot.center(), F64(thump.first().force))
  for step in 0..thump.gap().abs() {
    invariant is_clear_after(thump.gap().abs() - step, mark, boards, set, @level.room) == is_clear

    boards.step()
    set.step(boards, @level.room)
  }

  set.cups.any(cup => cup.position.distance_to(mark.center()) < crockery_margin)
}
