import random
import ../rules/levels

// These reach past every edge of the picture, and up to the largest type.
type Left = Int where -500 <= it <= 1000
type Top = Int where -50 <= it <= 700
type Width = Int where 1 <= it <= 1000
type Height = Int where 1 <= it <= 80

// A room has fewer sights than this, and they're smaller.
fn patches_of(sights: [(Left, Top, Width)]) -> List<Patch> {
  sights[..min(sights.size, 20)].map(((left, top, width)) => Patch {
    left,
    top,
    width,
    height: 150,
  })
}

test "a room's labels never cover each other" (
  places: List<(Left, Top, Width)>,
  height: Height,
  sights: List<(Left, Top, Width)>,
) {
  most_cups = levels.all.map(it => it.cups.size).max() else panic("there are rooms")
  wanted = places.map(((left, top, width)) => Patch { left, top, width, height })
  placed = arrange(wanted[..min(wanted.size, most_cups)], patches_of(sights))
  for index, a in placed {
    for b in placed[..index] {
      shared_width = min(a.left + a.width, b.left + b.width) - max(a.left, b.left)
      expect shared_width <= 0 or (a.top - b.top).abs() >= height
    }
  }
}

fn patch_at(left: Int, top: Int) -> Patch { Patch { left, top, width: 400, height: 40 } }

test "labels that are in nobody's way stay where they're wanted" {
  wanted = [patch_at(100, 300), patch_at(500, 300), patch_at(100, 340)]
  expect arrange(wanted, []) == wanted
}

test "labels that crowd into a corner move no further than they must" {
  expect arrange([patch_at(800, 620); 3], [])
    == [patch_at(600, 600), patch_at(600, 560), patch_at(600, 520)]
}

pub fn are_apart(a: Patch, b: Patch) -> Bool {
  a.left + a.width <= b.left
    or b.left + b.width <= a.left
    or a.top + a.height <= b.top
    or b.top + b.height <= a.top
}

// This looks for room by trying places all over the picture.
test "a label keeps off the sights wherever there's room, and no free place is nearer" (seed: u32) {
  set_time_limit(120s)
  var dice = random.new(seed)
  sights = patches_of(
    List.filled_by(dice.below(20), _ => (dice.below(1000), dice.below(640), 1 + dice.below(300)))
  )
  (width, height) = (1 + dice.below(900), 1 + dice.below(80))
  wanted = Patch { left: dice.below(1001 - width), top: dice.below(641 - height), width, height }
  placed = arrange([wanted], sights)[0]
  for left in 0..=1000 - width by 7 {
    for top in 0..=640 - height by 7 {
      other = Patch { ..wanted, left, top }
      if not sights.all(it => are_apart(it, other)) { continue }
      expect sights.all(it => are_apart(it, placed))
      expect placed.center().distance_to(wanted.center())
        <= other.center().distance_to(wanted.center())
    }
  }
}
