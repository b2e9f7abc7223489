// What keeps the floor's labels readable on any screen. A label is a cup's letter or a warning.
// Lengths are in the picture's units.
import ../rules/vector { Vector }
import ./camera

const picture_width = camera.width.to_int_clamped()
const picture_height = camera.height.to_int_clamped()

const usual_size = 17

// These two are in pixels of the screen. On a canvas that's narrower still, the type shrinks with
// the picture, so that the longest label fits.
const smallest_type = 12
const narrowest_canvas = 200

// `canvas_width` is in pixels of the screen.
pub fn type_size(canvas_width: Int) -> Int {
  // The type is at least 11 pixels of the screen, even if the canvas's width was rounded up.
  claim if canvas_width >= 200 { result * (canvas_width - 1) >= 11 * picture_width }

  // The longest label is under 16 times as wide as its type's size, and has to fit.
  claim 16 * result <= picture_width

  max(usual_size, (smallest_type * picture_width).ceil_div(max(canvas_width, narrowest_canvas)))
}

// This is far beyond the picture, and only keeps sums of lengths from overflowing.
const longest = 1_000_000_000
pub type Length = Int where -longest <= it <= longest
pub type Extent = Int where 0 <= it <= longest

fn whole(length: F64) -> Length { length.to_int_clamped(-longest, longest) }

// The rectangle that a label takes up, or something that it should keep off.
pub data Patch { left: Length, top: Length, width: Extent, height: Extent }

pub fn Patch.at(corner: Vector, extent: Vector) -> Patch {
  Patch {
    left: whole(corner.x.round()),
    top: whole(corner.y.round()),
    width: extent.x.ceil().to_int_clamped(0, longest),
    height: extent.y.ceil().to_int_clamped(0, longest),
  }
}

// The patch round a circle on the floor.
pub fn Patch.of_disc(center: Vector, radius: F64) -> Patch {
  half = Vector(1.0, camera.squash_at(center)) * (radius * camera.scale_at(center))
  Patch.at(camera.project(center) - half, half * 2.0)
}

pub fn Patch.nearest_to(self, point: Vector) -> Vector {
  Vector(
    max(F64(@left), min(point.x, F64(@left + @width))),
    max(F64(@top), min(point.y, F64(@top + @height))),
  )
}

pub fn Patch.center(self) -> Vector {
  Vector(F64(@left), F64(@top)) + Vector(F64(@width), F64(@height)) / 2.0
}

// Where each label goes, given where it would go if nothing were in the way. It keeps off the
// sights if there's room, and else just off the others. An overlap is better than no label.
pub fn arrange(wanted: [Patch], sights: [Patch]) -> List<Patch> {
  // No label is dropped or shrunk, and each is wholly inside the picture, unless it's larger.
  claim result.size == wanted.size
  claim every i, patch in result {
    patch.width == wanted[i].width and patch.height == wanted[i].height
  }

  claim every patch in result {
    if patch.width <= picture_width and patch.height <= picture_height {
      patch.left >= 0
        and patch.left + patch.width <= picture_width
        and patch.top >= 0
        and patch.top + patch.height <= picture_height
    }
  }

  var placed = List<Patch>()
  for patch in wanted {
    inside = patch.moved_to(patch.left, patch.top)
    clear = inside.moved_clear_of(sights + copy placed) else inside.moved_clear_of(placed)
    placed.push(clear else inside)
  }

  placed
}

spec fn Patch.is_inside(self) -> Bool {
  if @width <= picture_width and @height <= picture_height {
    0 <= @left <= picture_width - @width and 0 <= @top <= picture_height - @height
  }
}

// This stops short at the picture's edge.
fn Patch.moved_to(self, left: Int, top: Int) -> Patch {
  Patch {
    ..self,
    left: max(0, min(left, picture_width - @width)),
    top: max(0, min(top, picture_height - @height)),
  }
}

// The nearest free place in the picture, if there's any. It's always in line with this one or with
// another's edge, both across and down.
fn Patch.moved_clear_of(self, others: [Patch]) -> Patch? {
  proved require @is_inside()
  claim if result is some(moved) {
    moved.width == @width and moved.height == @height and moved.is_inside()
  }

  claim if result is some(moved) {
    every other in others { not other.overlaps(moved) }
  }

  if not others.any(other => other.overlaps(self)) { return self }

  lefts = [@left] + others.flat_map(other => [other.left + other.width, other.left - @width])
  tops = [@top] + others.flat_map(other => [other.top + other.height, other.top - @height])
  choices = lefts.flat_map(left => tops.map(top => @moved_to(left, top)))
  free = choices.filter(choice => not others.any(other => other.overlaps(choice)))
  free.min_by(choice => choice.center().distance_to(@center()))
}

fn Patch.overlaps(self, other: Patch) -> Bool {
  -@width < @left - other.left < other.width and -@height < @top - other.top < other.height
}
