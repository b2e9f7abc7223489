import ../rules/levels

// These reach past every edge of the picture, and up to the largest type.
type Left = Int where -500 <= it <= 1000
type Top = Int where -50 <= it <= 700
type Width = Int where 1 <= it <= 1000
type Height = Int where 1 <= it <= 80

test "a room's warnings never cover each other" (places: List<(Left, Top, Width)>, height: Height) {
  most_cups = levels.all.map(it => it.cups.size).max() else panic("there are rooms")
  wanted = places.map(((left, top, width)) => Patch { left, top, width, height })
  placed = arrange(wanted[..min(wanted.size, most_cups)])
  for index, a in placed {
    for b in placed[..index] {
      shared_width = min(a.left + a.width, b.left + b.width) - max(a.left, b.left)
      expect shared_width <= 0 or (a.top - b.top).abs() >= height
    }
  }
}

fn patch_at(left: Int, top: Int) -> Patch { Patch { left, top, width: 400, height: 40 } }

test "warnings that are in nobody's way stay under their landings" {
  wanted = [patch_at(100, 300), patch_at(500, 300), patch_at(100, 340)]
  expect arrange(wanted) == wanted
}

test "warnings that crowd into a corner move no further than they must" {
  expect arrange([patch_at(800, 620); 3])
    == [patch_at(600, 600), patch_at(600, 560), patch_at(600, 520)]
}
