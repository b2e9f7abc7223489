// The cups and saucers in a room, and how they move together.
import ./cup { Cup, Kind }
import ./floor { Floor }
import ./room { Clearance, Room }
import ./vector { Vector }

// A cup that comes down this near the middle of a free saucer slides into it.
pub const saucer_reach = 5.5

// A cup passes over another if it's at least this much higher.
const headroom = 3.5

// In a corner, a cup that bounces off one wall may overlap the other by a little.
const least_clearance = cup.radius - 0.5

// The most that a step of flight and a neighbor's shove add up to. It's too short to cross a wall.
const longest_stride = 6.0

// The middles of two cups that touch are this far apart, less a little for rounding.
const least_spacing = 2.0 * cup.radius - 0.01

pub type TeaSet { pub readonly cups: List<Cup>, pub readonly saucers: List<Vector> }
  // Each saucer accepts one cup.
  claim every i in 0..@cups.size {
    every j in 0..@cups.size {
      if i != j and @cups[i].is_served() { @cups[i].saucer() != @cups[j].saucer() }
    }
  }
  // A cup only counts as served while it stands in the middle of a saucer that exists.
  claim every i in 0..@cups.size {
    if @cups[i].saucer() is some(saucer) {
      0 <= saucer < @saucers.size and identical(@cups[i].position, @saucers[saucer])
    }
  }
  // A cup is only in the air until its hop is over.
  claim every piece in @cups { is_mid_hop_or_standing(piece) }

spec fn is_mid_hop_or_standing(piece: Cup) -> Bool {
  if piece.footing is :air(hop) { 0 <= hop.steps_taken < hop.steps <= cup.longest_hop }
}

// A cup that begins in the very middle of a saucer is already served.
pub fn TeaSet.new(cups: [(Kind, Vector)], saucers: [Vector]) -> TeaSet {
  claim result.cups.size == cups.size and every piece in result.cups { piece.sips == 5 }
  claim identical(result.saucers[..], saucers)
  claim every i, piece in result.cups { piece.is_served() or identical(piece.position, cups[i].1) }

  var set = TeaSet { cups: [], saucers }
  for (kind, position) in cups {
    var piece = Cup(kind, position)
    if set.free_saucer_at(position) is some(saucer) and set.saucers[saucer] == position {
      piece.settle_on(saucer, set.saucers[saucer])
    }

    set.cups.push(piece)
  }

  set
}

// Where every cup and saucer is.
pub fn TeaSet.positions(self) -> List<Vector> { @cups.map(it => it.position) + @saucers }

pub fn TeaSet.served(self) -> Int { @cups.count(it => it.is_served()) }

pub fn TeaSet.spilled(self) -> Int { @cups.sum(it => it.spilled()) }

pub fn TeaSet.is_taken(self, saucer: Int) -> Bool { @cups.any(it => it.saucer() == saucer) }

// Each cup is in just the same place, and on the same saucer if any.
pub spec fn stands_as(now: TeaSet, earlier: TeaSet) -> Bool {
  now.cups.size == earlier.cups.size and every i, piece in now.cups {
    identical(piece.position, earlier.cups[i].position)
      and identical(piece.footing, earlier.cups[i].footing)
  }
}

// Stands each cup where it stood earlier. What it has spilled since stays spilled.
pub fn TeaSet.put_back(edit self, earlier: TeaSet) {
  require earlier.cups.size == @cups.size
  proved require identical(earlier.saucers, @saucers)
  proved require every piece in earlier.cups { not piece.is_airborne() }
  claim stands_as(self, earlier) and identical(@saucers, old @saucers)
  claim every i, piece in old @cups { @cups[i].sips == piece.sips and @cups[i].kind == piece.kind }
  claim @spilled() == old @spilled()

  @cups = List.filled_by(@cups.size, index => @cups[index].put_back(earlier.cups[index]))
}

// A standing cup takes off if the wave beneath it is strong enough, and otherwise doesn't change at
// all. No cup gains tea, or becomes a kind that has another lift.
pub spec fn moves_fairly(before: Cup, after: Cup, boards: Floor) -> Bool {
  is_lifted = boards.jolt_at(before.position).strength >= before.lift()
  after.sips <= before.sips
    and after.kind == before.kind
    and (before.is_airborne()
      or if is_lifted { after.is_airborne() } else { identical(after, before) })
}

// The jolt that tosses a cup settles what it will spill. It loses just that, or all that it has
// left, as it lands, and loses nothing at any other time.
pub spec fn spills_fairly(before: Cup, after: Cup, boards: Floor) -> Bool {
  vigor = boards.jolt_at(before.position).strength / before.lift()
  match (before.footing, after.footing) {
    (:air(hop), :air(next)) => after.sips == before.sips and next.spill == hop.spill
    (:air(hop), _) => after.sips == max(before.sips - hop.spill, 0)
    (_, :air(hop)) => after.sips == before.sips and cup.is_fair_spill(hop.spill, vigor)
    else => after.sips == before.sips
  }
}

// A cup that lands within reach of a saucer is only left on the boards if another cup had that
// saucer, either as the step began or by its end.
pub spec fn serves_fairly(before: TeaSet, after: TeaSet, index: Int) -> Bool {
  require 0 <= index < before.cups.size == after.cups.size

  piece = after.cups[index]
  if before.cups[index].is_airborne() and piece.footing is :boards {
    every saucer, center in after.saucers {
      if center.distance_to(piece.position) <= 5.5 {
        any other in 0..after.cups.size {
          before.cups[other].saucer() == saucer or after.cups[other].saucer() == saucer
        }
      }
    }
  }
}

// A hop goes on by a step at a time. It never ends early, and is only made longer at its very end.
pub spec fn comes_down(before: Cup, after: Cup) -> Bool {
  match (before.footing, after.footing) {
    (:air(hop), :air(next)) =>
      next.steps_taken == hop.steps_taken + 1 and next.steps == max(hop.steps, next.steps_taken + 1)
    (:air(hop), _) => hop.steps_taken + 1 == hop.steps
    else => true
  }
}

// A hop ends on time, unless the cup would come down in another, as that was when the step began or
// by its end.
pub spec fn lands_on_time(before: TeaSet, after: TeaSet, index: Int) -> Bool {
  require 0 <= index < before.cups.size == after.cups.size

  piece = after.cups[index]
  if is_held_up(before.cups[index], piece) {
    any other in 0..after.cups.size {
      other != index
        and (is_in_the_way(before.cups[other], piece) or is_in_the_way(after.cups[other], piece))
    }
  }
}

spec fn is_held_up(before: Cup, after: Cup) -> Bool {
  before.footing is :air(hop) and after.footing is :air(next) and next.steps != hop.steps
}

// The other cup is on or near the floor, and nearer than a cup's width.
spec fn is_in_the_way(other: Cup, lander: Cup) -> Bool {
  other.height() < 3.5 and not (other.position.distance_to(lander.position) >= 5.4)
}

// A cup's radius is 2.7, so this lets its rim overlap a wall by half a cell.
pub fn is_in_room(place: Vector, plan: Room) -> Bool { plan.clearance(place).distance > 2.2 }

// Unless it slides into a saucer, a cup moves within the room, and by too little to cross a wall.
pub spec fn keeps_off_walls(before: Cup, after: Cup, plan: Room) -> Bool {
  after.is_served()
    or identical(after.position, before.position)
    or (is_in_room(after.position, plan) and before.position.distance_to(after.position) <= 6.0)
}

pub fn TeaSet.step(edit self, boards: Floor, plan: Room) {
  claim @cups.size == old @cups.size and identical(@saucers, old @saucers)
  claim every i in 0..@cups.size { moves_fairly((old @cups)[i], @cups[i], boards) }
  claim every i in 0..@cups.size { spills_fairly((old @cups)[i], @cups[i], boards) }
  claim every i in 0..@cups.size { serves_fairly(old self, self, i) }
  claim every i in 0..@cups.size { comes_down((old @cups)[i], @cups[i]) }
  claim every i in 0..@cups.size { lands_on_time(old self, self, i) }
  claim every i in 0..@cups.size { keeps_off_walls((old @cups)[i], @cups[i], plan) }
  claim @spilled() >= old @spilled()

  for index in 0..@cups.size {
    invariant every i in index..@cups.size { identical(@cups[i], (old @cups)[i]) }
    invariant every i in 0..index {
      if (old @cups)[i].is_airborne() and @cups[i].footing is :boards {
        every saucer, center in @saucers {
          if center.distance_to(@cups[i].position) <= 5.5 {
            any other in 0..@cups.size {
              (old @cups)[other].saucer() == saucer
                or (other < index and @cups[other].saucer() == saucer)
            }
          }
        }
      }
    }

    @cups[index] = @moved(index, boards, plan)
  }
}

// What a cup will be after the next step.
fn TeaSet.moved(self, index: Int, boards: Floor, plan: Room) -> Cup {
  require 0 <= index < @cups.size
  claim moves_fairly(@cups[index], result, boards)
  claim spills_fairly(@cups[index], result, boards)
  claim comes_down(@cups[index], result) and is_mid_hop_or_standing(result)
  claim keeps_off_walls(@cups[index], result, plan)
  claim if result.saucer() is some(saucer) {
    identical(result, @cups[index])
      or (0 <= saucer < @saucers.size
        and identical(result.position, @saucers[saucer])
        and not @is_taken(saucer))
  }

  claim if is_held_up(@cups[index], result) {
    any other in 0..@cups.size { other != index and is_in_the_way(@cups[other], result) }
  }

  // A cup only slides into a saucer that's within reach of where its flight ended.
  claim if @cups[index].is_airborne() and result.is_served() {
    result.position.distance_to(@flown(index, plan).position) <= 5.5
  }

  claim if @cups[index].is_airborne() and result.footing is :boards {
    every saucer, center in @saucers {
      if center.distance_to(result.position) <= 5.5 { @is_taken(saucer) }
    }
  }

  var mover = @cups[index]
  if not mover.is_airborne() {
    mover.feel(boards.jolt_at(mover.position))
    return mover
  }

  mover = @flown(index, plan)

  // If another cup has just slid into a saucer, this one may need more time to get out of its way.
  is_over_another = not is_clear_of(@neighbors_at(0.0, index), mover.position)
  if mover.is_touching_down() and is_over_another { mover.linger() }
  if mover.is_touching_down() {
    mover.land()
    if @free_saucer_at(mover.position) is some(saucer) { mover.settle_on(saucer, @saucers[saucer]) }
  }

  mover
}

// A cup that's in the air, one step further along its hop.
fn TeaSet.flown(self, index: Int, plan: Room) -> Cup {
  require 0 <= index < @cups.size and @cups[index].is_airborne()
  claim result.kind == @cups[index].kind and result.sips == @cups[index].sips
  claim keeps_off_walls(@cups[index], result, plan)
  claim @cups[index].footing is :air(hop)
    and result.footing is :air(next)
    and (next.spill, next.steps) == (hop.spill, hop.steps)
    and next.steps_taken == hop.steps_taken + 1

  var mover = @cups[index]
  mover.fly()
  neighbors = @neighbors_at(mover.height(), index)
  if clearance_from(neighbors, mover.position) is some(clearance) { mover.bounce(clearance) }
  mover.bounce(plan.clearance(mover.position))

  // One bounce can undo another, and leave a cup in a wall or in a neighbor.
  start = @cups[index].position
  if not (can_move(start, mover.position, plan) and is_clear_of(neighbors, mover.position)) {
    mover.divert_to(stride_to_free_place(start, neighbors, plan))
  }

  mover
}

fn can_move(from: Vector, to: Vector, plan: Room) -> Bool {
  plan.clearance(to).distance > least_clearance and from.distance_to(to) <= longest_stride
}

// A stride toward the nearest free place, which may be `start` itself.
fn stride_to_free_place(start: Vector, neighbors: [Vector], plan: Room) -> Vector {
  claim identical(result, start) or can_move(start, result, plan)

  // These places are about half a cell apart, and spiral out to three strides.
  for turn in 0..3600 {
    offset = Vector.at_angle(2.4 * F64(turn)) * (0.3 * F64(turn).sqrt())
    (place, next) = (start + offset, start + offset.limited_to(longest_stride - 0.01))
    is_free = is_clear_of(neighbors, place) and plan.clearance(place).distance > least_clearance
    if is_free and can_move(start, next, plan) { return next }
  }

  start
}

// Where the cups are that the one at `index` would hit at this height.
fn TeaSet.neighbors_at(self, height: F64, index: Int) -> List<Vector> {
  claim every place in result {
    any other in 0..@cups.size {
      other != index
        and identical(@cups[other].position, place)
        and (@cups[other].height() - height).abs() < 3.5
    }
  }

  var places = List<Vector>()
  for other_index, other in @cups {
    if other_index != index and (other.height() - height).abs() < headroom {
      places.push(other.position)
    }
  }

  places
}

fn clearance_from(neighbors: [Vector], place: Vector) -> Clearance? {
  offset = place - try neighbors.min_by(neighbor => neighbor.distance_to(place))
  Clearance { distance: offset.length() - cup.radius, away: offset.direction() }
}

fn is_clear_of(neighbors: [Vector], place: Vector) -> Bool {
  neighbors.all(neighbor => neighbor.distance_to(place) >= least_spacing)
}

fn TeaSet.free_saucer_at(self, point: Vector) -> Int? {
  // No saucer takes a cup from further off.
  claim if result is some(saucer) {
    @saucers.get(saucer) is some(center) and center.distance_to(point) <= 5.5
  }

  // The saucer that's found is free, and none that's free and within reach is missed.
  claim if result is some(saucer) { not @is_taken(saucer) }
  claim if result is none {
    every saucer, center in @saucers {
      if center.distance_to(point) <= 5.5 { @is_taken(saucer) }
    }
  }

  for saucer, center in @saucers {
    if center.distance_to(point) <= saucer_reach and not @is_taken(saucer) { return saucer }
  }

  none
}
