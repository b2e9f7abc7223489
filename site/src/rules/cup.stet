// One cup: what lifts it, how it hops, and what it spills.
import ./floor { Jolt }
import ./room { Clearance }
import ./vector { Vector }

pub const radius = 2.7

// A full cup holds this many sips. Tea is only ever counted in whole ones.
pub const full = 5
pub type Sips = Int where 0 <= it <= full

// The lift is the weakest jolt that gets a cup off the bare boards.
pub table Kind | label: Str  | lift: F64 {
  china        | "china cup" | 12.0
  teacup       | "teacup"    | 18.0
  mug          | "mug"       | 32.0
}

// A cup on a saucer needs a jolt this many times as strong.
const saucer_grip = 2.0

// A toss's vigor is its jolt as a multiple of the cup's lift. Tea slops out from this vigor up.
const sloppy_vigor = 2.2
const vigor_per_sip = 0.6
const wildest_vigor = 3.5

// In steps. The wildest toss takes 108, and the rest is for a cup that has nowhere to land yet.
pub const longest_hop = 120

pub data Hop { velocity: Vector, peak: F64, spill: Sips, steps: Int, steps_taken: Int = 0 }

// A saucer is named by its position in the tea set's list.
pub type Footing = boards | saucer(Int) | air(Hop)

pub type Cup {
  pub readonly kind: Kind,
  pub readonly position: Vector,
  pub readonly footing: Footing,
  pub readonly sips: Sips,
}

pub fn Cup.new(kind: Kind, position: Vector) -> Cup {
  Cup { kind, position, footing: :boards, sips: full }
}

pub fn Cup.is_airborne(self) -> Bool { @footing is :air(_) }

pub fn Cup.is_served(self) -> Bool { @footing is :saucer(_) }

pub fn Cup.saucer(self) -> Int? {
  if @footing is :saucer(saucer) { saucer } else { none }
}

pub fn Cup.spilled(self) -> Int { full - @sips }

pub fn Cup.lift(self) -> F64 {
  claim result == match (@kind, @footing) {
    (:china, :saucer(_)) => 24.0
    (:china, _) => 12.0
    (:teacup, :saucer(_)) => 36.0
    (:teacup, _) => 18.0
    (:mug, :saucer(_)) => 64.0
    (:mug, _) => 32.0
  }

  if @is_served() { @kind.lift * saucer_grip } else { @kind.lift }
}

pub fn Cup.height(self) -> F64 {
  :air(hop) = @footing else return 0.0
  4.0 * hop.peak * hop.progress() * (1.0 - hop.progress())
}

// This is 0 for a cup that's standing.
pub spec fn Cup.most_steps_to_landing(self) -> Int {
  if @footing is :air(hop) { longest_hop - hop.steps_taken } else { 0 }
}

pub fn Hop.progress(self) -> F64 { F64(@steps_taken) / F64(@steps) }

// The first sip goes at 2.2 times a cup's lift, and another for each 0.6 more, up to all five. The
// margins leave room for rounding.
pub spec fn is_fair_spill(sips: Int, vigor: F64) -> Bool {
  match sips {
    0 => vigor < 2.2001
    1 => 2.1999 < vigor < 2.8001
    2 => 2.7999 < vigor < 3.4001
    3 => 3.3999 < vigor < 4.0001
    4 => 3.9999 < vigor < 4.6001
    5 => 4.5999 < vigor
    else => false
  }
}

// This is the only way into the air.
pub fn Cup.feel(edit self, jolt: Jolt) {
  require not @is_airborne()
  claim @is_airborne() == (jolt.strength >= old @lift())
  claim @is_airborne() or identical(self, old self)
  claim @sips == old @sips
  claim if @footing is :air(hop) { is_fair_spill(hop.spill, jolt.strength / old @lift()) }
  claim if @footing is :air(hop) { hop.steps_taken == 0 and 0 < hop.steps <= 108 }

  if jolt.strength >= @lift() { @footing = :air(toss(jolt.strength / @lift(), jolt.lean)) }
}

fn toss(vigor: F64, lean: Vector) -> Hop {
  excess = min(vigor, wildest_vigor) - 1.0
  length = 5.0 + 18.0 * excess
  steps = (48.0 + 24.0 * excess).to_int_clamped()
  Hop {
    velocity: lean * (length / F64(steps)),
    peak: 3.0 + 6.0 * excess,
    spill: spill_at(vigor),
    steps,
  }
}

fn spill_at(vigor: F64) -> Sips {
  (1.0 + (vigor - sloppy_vigor) / vigor_per_sip).floor().to_int_clamped(0, full)
}

pub fn Cup.fly(edit self) {
  if edit @footing is :air(hop) {
    @position += hop.velocity
    hop.steps_taken += 1
  }
}

// Moves a cup in the air clear of something that it overlaps, and turns it back at half the speed.
pub fn Cup.bounce(edit self, clearance: Clearance) {
  if clearance.distance >= radius { return }
  if edit @footing is :air(hop) {
    @position += clearance.away * (radius - clearance.distance)
    approach = min(hop.velocity.dot(clearance.away), 0.0)
    hop.velocity -= clearance.away * (1.5 * approach)
  }
}

// Moves a cup in the air somewhere else, without changing its speed.
pub fn Cup.divert_to(edit self, position: Vector) {
  if @is_airborne() { @position = position }
}

pub fn Cup.is_touching_down(self) -> Bool { @footing is :air(hop) and hop.steps_taken >= hop.steps }

// Makes a hop one step longer, if it can be.
pub fn Cup.linger(edit self) {
  if edit @footing is :air(hop) {
    if hop.steps < longest_hop { hop.steps += 1 }
  }
}

pub fn Cup.land(edit self) {
  :air(hop) = @footing else return
  @sips -= min(hop.spill, @sips)
  @footing = :boards
}

pub fn Cup.settle_on(edit self, saucer: Int, center: Vector) {
  @footing = :saucer(saucer)
  @position = center
}

// This cup standing where it did earlier, with only the tea that it has now.
pub fn Cup.put_back(self, earlier: Cup) -> Cup {
  require not earlier.is_airborne()

  Cup { ..self, position: earlier.position, footing: earlier.footing }
}
