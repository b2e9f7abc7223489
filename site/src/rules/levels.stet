// The café's rooms, in the order that they're played.
import math { pi }
import ./level { Blow, Level, Thump, Zone }
import ./room { Pillar, Room, oval, rectangle }
import ./round
import ./vector { Vector }

pub const all: List<Level> = [
  first_order, tea_for_two, builders_mug, cross_purposes, in_the_shade, off_the_wall,
  kitchen_door, oval_room, bay_window, rush_hour, heave_together, mind_your_head,
  far_table, last_orders,
]

pub type Index = Int where 0 <= it < all.size

// The build works this out. It's what Round's claim that cups stay in the room asks of a level.
const is_all_crockery_inside: Bool = all.all(puzzle => round.has_crockery_inside(puzzle))

pub proof fn crockery_begins_inside() { claim is_all_crockery_inside }

fn at(x: F64, y: F64) -> Vector { Vector(x, y) }

fn pillar(x: F64, y: F64, radius: F64) -> Pillar { Pillar { center: at(x, y), radius } }

const hall = rectangle(6.5, 4.5, 121.5, 75.5)

pub const first_order = Level {
  name: "First Order",
  advice: "Cups hop away from a thump. Land the weight behind this one, in line with its saucer.",
  room: Room { outline: hall },
  cups: [(:teacup, at(64, 42))],
  saucers: [at(86, 42)],
  opening: Thump(40, 42, 27),
  solution: [Thump(40, 42, 39)],
}

pub const tea_for_two = Level {
  name: "Tea for Two",
  advice: "Ripples spread in every direction, so one thump can serve two tables.",
  room: Room { outline: hall },
  cups: [(:teacup, at(44, 36)), (:teacup, at(88, 38))],
  saucers: [at(26, 24), at(106, 28)],
  solution: [Thump(65, 50, 41)],
}

pub const builders_mug = Level {
  name: "The Builder's Mug",
  advice: "A mug takes a hard jolt, and china flies at a touch. Land close to one and far from the other.",
  room: Room { outline: hall },
  cups: [(:mug, at(30, 38)), (:china, at(76, 46))],
  saucers: [at(33, 20), at(95, 44)],
  solution: [Thump(28, 52, 46)],
}

pub const cross_purposes = Level {
  name: "Cross Purposes",
  advice: "These two are going opposite ways. A light tap from close by moves one and spares the other.",
  room: Room { outline: hall },
  cups: [(:teacup, at(44, 24)), (:china, at(84, 56))],
  saucers: [at(66, 24), at(62, 56)],
  opening: Thump(64, 40, 20),
  solution: [Thump(96, 56, 17), Thump(34, 24, 22)],
}

pub const in_the_shade = Level {
  name: "In the Shade",
  advice: "The crane only reaches inside the tape. Serve the china, then hide it behind the pillar while you hit hard for the mug.",
  room: Room { outline: hall, pillars: [pillar(52, 34, 6)] },
  reach: :single(Zone { left: 14, back: 12, right: 40, front: 68 }),
  cups: [(:china, at(45, 19)), (:mug, at(66, 56))],
  saucers: [at(66, 26), at(82, 58)],
  opening: Thump(27, 40, 20),
  solution: [Thump(30, 14, 21), Thump(36, 50, 66)],
}

pub const off_the_wall = Level {
  name: "Off the Wall",
  advice: "The pillar blocks the straight way. Let the back wall return the wave instead.",
  room: Room { outline: hall, pillars: [pillar(58, 30, 7)] },
  reach: :single(Zone { left: 18, back: 12, right: 46, front: 44 }),
  cups: [(:china, at(76, 28))],
  saucers: [at(88, 42)],
  opening: Thump(32, 36, 20),
  solution: [Thump(38, 28, 39)],
}

pub const kitchen_door = Level {
  name: "The Kitchen Door",
  advice: "A wave that squeezes through a doorway fans out again on the other side.",
  room: Room {
    outline: [
      at(6.5, 75.5), at(6.5, 4.5), at(52.5, 4.5), at(52.5, 34.5), at(57.5, 34.5), at(57.5, 4.5),
      at(121.5, 4.5), at(121.5, 75.5), at(57.5, 75.5), at(57.5, 47.5), at(52.5, 47.5),
      at(52.5, 75.5),
    ],
  },
  reach: :single(Zone { left: 14, back: 12, right: 44, front: 68 }),
  cups: [(:china, at(74, 29)), (:teacup, at(84, 41)), (:china, at(74, 53))],
  saucers: [at(86, 22), at(106, 41), at(86, 60)],
  opening: Thump(30, 54, 45),
  solution: [Thump(36, 41, 68)],
}

pub const oval_room = Level {
  name: "The Oval Room",
  advice: "An oval has two sweet spots. Thump one, and the whole wall sends it to the other, under the mug.",
  room: Room { outline: oval(at(64, 40), 50, 37) },
  reach: :single(Zone { left: 20, back: 26, right: 44, front: 54 }),
  cups: [(:teacup, at(68, 48)), (:mug, at(100, 40))],
  saucers: [at(90, 54), at(108.5, 40)],
  opening: Thump(38, 32, 35),
  solution: [Thump(30, 40, 60)],
}

pub const bay_window = Level {
  name: "The Bay Window",
  advice: "Thump deep in the bay, and its curve beams a straight wave down both sides of the pillar.",
  room: Room { outline: bay(), pillars: [pillar(36, 40, 7)] },
  reach: :single(Zone { left: 11, back: 30, right: 25, front: 50 }),
  cups: [(:teacup, at(70, 24)), (:teacup, at(70, 56))],
  saucers: [at(90, 23), at(90, 57)],
  opening: Thump(22, 34, 35),
  solution: [Thump(13, 40, 66)],
}

pub const rush_hour = Level {
  name: "Rush Hour",
  advice: "Four orders, two pillars and two round ends. The foreman can do it in three.",
  room: Room { outline: racetrack(), pillars: [pillar(50, 32, 4.5), pillar(80, 50, 4.5)] },
  cups: [(:china, at(36, 24)), (:teacup, at(44, 56)), (:mug, at(92, 30)), (:teacup, at(100, 54))],
  saucers: [at(50, 14), at(62, 64), at(74, 22), at(90, 68)],
  opening: Thump(66, 42, 20),
  solution: [Thump(20, 46, 32), Thump(103, 34, 36), Thump(47, 59, 15)],
}

pub const heave_together = Level {
  name: "Heave Together",
  advice: "Neither weight can lift this mug alone. Time them so that their ripples meet beneath it.",
  room: Room { outline: hall },
  reach: :pair(
    Zone { left: 14, back: 12, right: 30, front: 26 },
    Zone { left: 98, back: 12, right: 114, front: 26 },
  ),
  cups: [(:mug, at(68, 52))],
  saucers: [at(68, 66)],
  opening: Thump.paired(Blow(20, 20, 50), Blow(102, 22, 50), 0),
  solution: [Thump.paired(Blow(20, 20, 50), Blow(102, 22, 50), -19)],
}

pub const mind_your_head = Level {
  name: "Mind Your Head",
  advice: "Drop the second weight as the first ripple passes, and they travel on as one. Don't toss the teacup under it.",
  room: Room { outline: hall },
  reach: :pair(
    Zone { left: 14, back: 36, right: 30, front: 68 },
    Zone { left: 50, back: 36, right: 60, front: 68 },
  ),
  cups: [(:teacup, at(40, 40)), (:mug, at(102, 50))],
  saucers: [at(51, 24), at(114, 50)],
  opening: Thump.paired(Blow(20, 52, 25), Blow(56, 58, 20), 0),
  solution: [Thump.paired(Blow(25, 62, 40), Blow(59, 47, 48), -55)],
}

pub const far_table = Level {
  name: "The Far Table",
  advice: "Send a ripple down each side of the pillar, and let the round wall gather them under the far mug.",
  room: Room { outline: apse(), pillars: [pillar(58, 38, 6)] },
  reach: :pair(
    Zone { left: 14, back: 12, right: 32, front: 28 },
    Zone { left: 36, back: 50, right: 52, front: 68 },
  ),
  cups: [(:mug, at(52, 19)), (:teacup, at(83, 16)), (:mug, at(109, 42))],
  saucers: [at(65, 21), at(101, 18), at(95, 47)],
  opening: Thump.paired(Blow(20, 20, 25), Blow(44, 60, 25), 0),
  solution: [Thump.paired(Blow(31, 16, 47), Blow(37, 55, 41), -13)],
}

pub const last_orders = Level {
  name: "Last Orders",
  advice: "Serve the teacups gently, so that their saucers hold them while you heave the mugs.",
  room: Room { outline: racetrack(), pillars: [pillar(64, 56, 5)] },
  reach: :pair(
    Zone { left: 30, back: 52, right: 52, front: 68 },
    Zone { left: 76, back: 52, right: 98, front: 68 },
  ),
  cups: [(:teacup, at(32, 33)), (:mug, at(48, 37)), (:mug, at(87, 32)), (:teacup, at(111, 30))],
  saucers: [at(25, 25), at(52, 23), at(95, 19), at(107, 18)],
  opening: Thump.paired(Blow(40, 62, 20), Blow(90, 60, 20), 0),
  solution: [
    Thump.paired(Blow(51, 57, 29), Blow(85, 64, 19), 47),
    Thump.paired(Blow(43, 56, 49), Blow(81, 60, 38), -33),
  ],
}

// A hall whose left end is a parabola.
fn bay() -> List<Vector> {
  focal_length = 6.5
  curve = List.filled_by(33, index => {
    from_axis = 35.5 * (1.0 - F64(index) / 16.0)
    at(6.5 + from_axis * from_axis / (4.0 * focal_length), 40.0 + from_axis)
  })

  curve + [at(121.5, 4.5), at(121.5, 75.5)]
}

// A hall whose right end is a half circle.
fn apse() -> List<Vector> {
  half_circle(at(88, 40), -pi / 2.0) + [at(6.5, 75.5), at(6.5, 4.5)]
}

// A hall with a half circle at each end.
fn racetrack() -> List<Vector> {
  half_circle(at(88, 40), -pi / 2.0) + half_circle(at(40, 40), pi / 2.0)
}

fn half_circle(center: Vector, start: F64) -> List<Vector> {
  List.filled_by(25, index => center + Vector.at_angle(start + pi * F64(index) / 24.0) * 35.5)
}
