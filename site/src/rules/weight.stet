// A weight on its tether, as it's seen. However it sways on the way, it lands exactly where it was
// aimed.
import ./level { Blow, Side, Thump, longest_gap }
import ./vector { Vector }

pub const falling_steps = 42

// In each step, the tether adds this share of the weight's distance from rest to its velocity, and
// the weight keeps that share of the sum.
const tension = 0.004
const momentum = 0.93

// The later weight of a pair hangs still until its `steps_taken` has come up to 0.
data Fall { target: Vector, start: Vector, start_height: F64, steps_taken: Int }

pub type Weight {
  pub readonly side: Side,
  // The place on the floor that the tether hangs over.
  pub readonly trolley: Vector,
  pub readonly position: Vector,
  pub readonly height: F64,
  velocity: Vector = Vector {},
  fall: Fall? = none,
}
  // A weight never falls for longer than it should.
  claim if @fall is some(fall) { -longest_gap <= fall.steps_taken < falling_steps }

pub fn Weight.new(side: Side, aim: Thump) -> Weight {
  blow = aim.blow(side)
  Weight {
    side,
    trolley: blow.spot.center(),
    position: blow.spot.center(),
    height: hoist_for(blow),
  }
}

fn hoist_for(blow: Blow) -> F64 { 9.0 + 0.2 * F64(blow.force) }

pub fn Weight.release(edit self, thump: Thump) {
  @fall = Fall {
    target: thump.blow(@side).spot.center(),
    start: @position,
    start_height: @height,
    steps_taken: if @side == thump.later_side() { -thump.gap().abs() } else { 0 },
  }

  @velocity = Vector {}
}

// `pull` is how far the player has drawn the weight back.
pub fn Weight.step(edit self, aim: Thump, pull: Vector) {
  if @fall is some(fall) {
    return @swing(Fall { ..fall, steps_taken: fall.steps_taken + 1 })
  }

  blow = aim.blow(@side)
  @trolley = @trolley.toward(blow.spot.center(), 0.15)
  @velocity = (@velocity + (@trolley + pull - @position) * tension) * momentum
  @position += @velocity
  @height += (hoist_for(blow) - @height) * 0.03
}

fn Weight.swing(edit self, fall: Fall) {
  require -longest_gap < fall.steps_taken <= falling_steps

  // It gathers speed, and comes down more steeply at the end.
  share = (F64(max(fall.steps_taken, 0)) / F64(falling_steps)).powi(2)
  @trolley = @trolley.toward(fall.target, 0.15)
  @position = fall.start.toward(fall.target, share * (2.0 - share))
  @height = fall.start_height * (1.0 - share)
  @fall = if fall.steps_taken == falling_steps { none } else { fall }
}
