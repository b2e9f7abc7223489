// What a puzzle is made of.
import ./cup { Kind }
import ./room { Room, columns, rows }
import ./vector { Vector }

pub const least_force = 10
pub const most_force = 100
pub type Force = Int where least_force <= it <= most_force

pub type Column = Int where 0 <= it < columns
pub type Row = Int where 0 <= it < rows

// The weight is aimed at a whole cell, so that the keys can make any thump that a pointer can.
pub data Spot { column: Column, row: Row }

// A place that's off the grid gives the nearest spot on it.
pub fn Spot.new(column: Int, row: Int) -> Spot {
  Spot { column: column.clamp(0, columns - 1), row: row.clamp(0, rows - 1) }
}

pub fn Spot.nearest(point: Vector) -> Spot {
  Spot(point.x.round().to_int_clamped(), point.y.round().to_int_clamped())
}

pub fn Spot.center(self) -> Vector { Vector(F64(@column), F64(@row)) }

// Where one weight lands, and how hard.
pub data Blow { spot: Spot, force: Force }

pub fn Blow.new(column: Int, row: Int, force: Force) -> Blow {
  Blow { spot: Spot(column, row), force }
}

// A lone weight counts as the left one.
pub type Side = left | right

// The steps between a pair's landings. It's negative if the left weight lands first.
pub const longest_gap = 60
pub type Gap = Int where -longest_gap <= it <= longest_gap

pub fn gap_in_words(gap: Gap) -> Text {
  if gap == 0 { return "together" }
  if gap < 0 { "left first by {-gap}" } else { "right first by {gap}" }
}

// Each weight of a pair is half a ton.
const most_paired_force = 50

pub data Pair { left: Blow, right: Blow, gap: Gap }
  where left.force <= most_paired_force and right.force <= most_paired_force

// All that one swing drops.
pub type Thump = single(Blow) | pair(Pair)

pub fn Thump.new(column: Int, row: Int, force: Force) -> Thump { :single(Blow(column, row, force)) }

pub fn Thump.paired(left: Blow, right: Blow, gap: Gap) -> Thump {
  require left.force <= most_paired_force and right.force <= most_paired_force

  :pair(Pair { left, right, gap })
}

pub fn Thump.is_pair(self) -> Bool { self is :pair(_) }

pub fn Thump.sides(self) -> List<Side> {
  if @is_pair() { [:left, :right] } else { [:left] }
}

pub fn Thump.blow(self, side: Side) -> Blow {
  match self {
    :single(blow) => blow
    :pair(pair) => if side == :left { pair.left } else { pair.right }
  }
}

pub fn Thump.gap(self) -> Gap {
  if self is :pair(pair) { pair.gap } else { 0 }
}

// Of two weights that land together, the right one counts as the later.
pub fn Thump.first(self) -> Blow {
  @blow(if @gap() > 0 { :right } else { :left })
}

pub fn Thump.later_side(self) -> Side {
  if @gap() > 0 { :left } else { :right }
}

pub fn Thump.later(self) -> Blow? {
  if @is_pair() { @blow(@later_side()) } else { none }
}

pub fn Thump.most_force(self) -> Force {
  if @is_pair() { most_paired_force } else { most_force }
}

pub fn Thump.set_spot(edit self, side: Side, spot: Spot) {
  claim @blow(side) == Blow { ..old @blow(side), spot } and keeps_the_rest(old self, self, side)

  @set_blow(side, Blow { ..@blow(side), spot })
}

// A force that's out of range gives the nearest one that this weight has.
pub fn Thump.set_force(edit self, side: Side, force: Int) {
  claim @blow(side).force == max(10, min(force, if @is_pair() { 50 } else { 100 }))
  claim @blow(side).spot == old @blow(side).spot and keeps_the_rest(old self, self, side)

  @set_blow(side, Blow { ..@blow(side), force: force.clamp(least_force, @most_force()) })
}

// Setting one weight of a pair leaves the other, and the gap, as they were.
spec fn keeps_the_rest(before: Thump, after: Thump, side: Side) -> Bool {
  match (before, after) {
    (:single(_), :single(_)) => true
    (:pair(was), :pair(now)) => now.gap == was.gap
      and if side == :left { now.right == was.right } else { now.left == was.left }
    else => false
  }
}

// A gap that's too long gives the longest. A lone weight has none to set.
pub fn Thump.set_gap(edit self, gap: Int) {
  claim every side: Side { @blow(side) == old @blow(side) }
  claim if old @is_pair() { @gap() == max(-60, min(gap, 60)) } else { not @is_pair() }

  if self is :pair(pair) {
    self = :pair(Pair { ..pair, gap: gap.clamp(-longest_gap, longest_gap) })
  }
}

fn Thump.set_blow(edit self, side: Side, blow: Blow) {
  require blow.force <= @most_force()

  self = match self {
    :single(_) => :single(blow)
    :pair(pair) if side == :left => :pair(Pair { ..pair, left: blow })
    :pair(pair) => :pair(Pair { ..pair, right: blow })
  }
}

// A rectangle of spots, including its edges.
pub data Zone { left: Column, back: Row, right: Column, front: Row }

pub const everywhere = Zone { left: 0, back: 0, right: columns - 1, front: rows - 1 }

pub fn Zone.has(self, spot: Spot) -> Bool {
  @left <= spot.column <= @right and @back <= spot.row <= @front
}

fn Zone.distance_to(self, spot: Spot) -> F64 {
  nearest = Spot(max(@left, min(spot.column, @right)), max(@back, min(spot.row, @front)))
  nearest.center().distance_to(spot.center())
}

// Where the crane can land each of a room's weights.
pub type Reach = single(Zone) | pair(left: Zone, right: Zone)

pub fn Reach.zone(self, side: Side) -> Zone {
  match self {
    :single(zone) => zone
    :pair(left, right) => if side == :left { left } else { right }
  }
}

// The weight whose tape a spot is in, or else is nearer to.
pub fn Reach.side_nearest(self, spot: Spot) -> Side {
  if @zone(:right).distance_to(spot) < @zone(:left).distance_to(spot) { :right } else { :left }
}

pub data Level {
  name: Text = "",
  advice: Text = "",
  room: Room,
  reach: Reach = :single(everywhere),
  cups: List<(Kind, Vector)>,
  saucers: List<Vector>,
  // Where the weight is aimed as the level begins.
  opening: Thump = Thump(64, 68, 25),
  // One way to serve every cup without spilling. Its length is the level's par.
  solution: List<Thump> = [],
}

pub fn Level.par(self) -> Int { @solution.size }
