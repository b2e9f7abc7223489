// The walls and pillars. Walls that would hide the floor are cut away, as in a doll's house.
import browser
import math { pi }
import ../rules/room { Pillar, Room, Wall }
import ../rules/vector { Vector }
import ./brush { Pen }
import ./camera { project }

const full_height = 17.0
const cut_height = 0.8
const foundation = -3.5
const thickness = 2.5
const brick = "#a5563f"
const stone = "#c4c1b8"
const plaster = "#f7ecd6"

pub fn paint(pen: Pen, plan: Room) {
  back_to_front = List
    .filled_by(plan.outline.size, index => index)
    .sorted_by(index => plan.wall(index).from.y + plan.wall(index).to.y)
  for index in back_to_front { paint_brickwork(pen, plan, index) }
  for index in back_to_front { paint_inside(pen, plan, index) }
}

fn height_of(plan: Room, wall: Wall) -> F64 {
  core = wall.from.toward(wall.to, 0.5) + outward(wall) * 0.3
  hides_floor = [4.0, 12.0, 20.0].any(depth => plan.has_boards_at(core - Vector(0.0, depth)))
  if hides_floor { cut_height } else { full_height }
}

fn outward(wall: Wall) -> Vector {
  along = (wall.to - wall.from).direction()
  Vector(along.y, -along.x)
}

// The outer face runs the other way, and is mitered where it meets its neighbors.
fn outer_face(plan: Room, index: Int) -> Wall {
  require 0 <= index < plan.outline.size

  Wall { from: outer_corner(plan, index + 1), to: outer_corner(plan, index) }
}

fn outer_corner(plan: Room, index: Size) -> Vector {
  count = plan.outline.size
  (before, after) = (plan.wall((index - 1).floor_mod(count)), plan.wall(index % count))
  miter = (outward(before) + outward(after)).direction()
  after.from + miter * (thickness / miter.dot(outward(after)))
}

fn faces_camera(face: Wall) -> Bool { project(face.to).x > project(face.from).x }

// The outline hides the hairline gaps between the pieces of a curved wall.
fn paint_flat(pen: Pen, corners: [Vector], color: Str) {
  brush.polygon(pen, corners, color)
  pen.close_path()
  brush.stroke(pen, color, 0.8)
}

fn paint_band(pen: Pen, face: Wall, low: F64, high: F64, color: Str) {
  if not faces_camera(face) { return }
  corners = [(face.from, low), (face.to, low), (face.to, high), (face.from, high)]
  paint_flat(pen, corners.map(((point, height)) => project(point, above: height)), color)
}

fn paint_brickwork(pen: Pen, plan: Room, index: Int) {
  require 0 <= index < plan.outline.size

  (wall, outer) = (plan.wall(index), outer_face(plan, index))
  top = height_of(plan, wall)
  paint_band(pen, outer, foundation, top, brick)
  paint_band(pen, Wall { from: outer.to, to: wall.from }, cut_height, top, brick)
  paint_band(pen, Wall { from: wall.to, to: outer.from }, cut_height, top, brick)
}

fn paint_inside(pen: Pen, plan: Room, index: Int) {
  require 0 <= index < plan.outline.size

  (wall, outer) = (plan.wall(index), outer_face(plan, index))
  top = height_of(plan, wall)
  if top == full_height and faces_camera(wall) { decorate(pen, wall, index) }
  corners = [wall.from, wall.to, outer.from, outer.to]
  paint_flat(pen, corners.map(corner => project(corner, above: top)), plaster)
}

// A long wall is divided into bays, and each piece of a curved one is a bay by itself.
fn decorate(pen: Pen, wall: Wall, index: Size) {
  shade = 9.0 * outward(wall).x.abs()
  paint_band(pen, wall, 0.0, full_height, "hsl(36 58% {82.0 - shade}%)")
  paint_band(pen, wall, 0.0, 5.6, "hsl(172 34% {30.0 - shade / 2.0}%)")
  paint_band(pen, wall, 5.6, 6.1, plaster)

  bays = (wall.from.distance_to(wall.to) / 6.0).round().to_int_clamped(1, 99)
  for bay in 0..bays {
    piece = part_of(wall, F64(bay) / F64(bays), F64(bay + 1) / F64(bays))
    paint_band(pen, part_of(piece, 0.16, 0.84), 1.3, 4.6, "hsl(172 32% {36.0 - shade / 2.0}%)")
    if (index + bay) % 5 is 1 | 2 { paint_window(pen, piece) }
  }
}

fn part_of(wall: Wall, start: F64, end: F64) -> Wall {
  Wall { from: wall.from.toward(wall.to, start), to: wall.from.toward(wall.to, end) }
}

fn paint_window(pen: Pen, bay: Wall) {
  paint_band(pen, bay, 7.2, 15.4, "#2f625c")
  paint_band(pen, part_of(bay, 0.09, 0.91), 7.8, 14.8, "#cdeaea")
  paint_band(pen, bay, 12.7, 12.9, "#2f625c")
  for stripe in 0..5 {
    start = 0.09 + 0.164 * F64(stripe)
    curtain = if stripe % 2 == 0 { "#d9695a" } else { "#fff6e8" }
    paint_band(pen, part_of(bay, start, start + 0.164), 7.8, 10.4, curtain)
  }
}

// A pillar turns see-through while it would hide any of the crockery.
pub fn paint_pillar(pen: Pen, pillar: Pillar, crockery: [Vector]) {
  Pillar { center, radius } = pillar
  is_in_the_way = crockery.any(piece => {
    (piece.x - center.x).abs() < radius and 0.0 < center.y - piece.y < radius + 11.0
  })

  pen.global_alpha = if is_in_the_way { 0.4 } else { 1.0 }
  paint_drum(pen, center, radius, 0.0, 1.4, stone)
  paint_drum(pen, center, radius * 0.84, 1.4, 7.2, stone)
  for flute in 1..9 {
    foot = center + Vector.at_angle(pi * F64(flute) / 9.0) * (radius * 0.8)
    groove = [project(foot, above: 1.8), project(foot, above: 7.2)]
    brush.line(pen, groove, "rgb(60 60 70 / 0.2)", 2.0)
  }

  paint_drum(pen, center, radius * 0.95, 7.2, 8.1, stone)
  pen.global_alpha = 1.0
}

fn paint_drum(pen: Pen, center: Vector, radius: F64, low: F64, high: F64, color: Str) {
  (foot, head) = (project(center, above: low), project(center, above: high))
  size = radius * camera.scale_at(center)
  brush.trace_line(pen, [head - Vector(size, 0.0), head + Vector(size, 0.0)])
  pen.ellipse(foot.x, foot.y, size, size * camera.squash_at(center), 0, 0, pi)
  brush.fill(pen, color)
  brush.shade_round(pen, foot.x - size, foot.x + size)
  brush.trace_disc(pen, center, radius, above: high)
  brush.fill(pen, color)
  brush.fill(pen, "rgb(255 255 255 / 0.25)")
}
