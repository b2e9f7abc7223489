// What keeps the floor's warnings readable on any screen. Lengths are in the picture's units.
import ../rules/vector { Vector }
import ./camera

const picture_width = camera.width.to_int_clamped()
const picture_height = camera.height.to_int_clamped()

const usual_size = 17

// These two are in pixels of the screen. On a canvas that's narrower still, the type shrinks with
// the picture, so that the longest warning fits.
const smallest_type = 12
const narrowest_canvas = 200

// `canvas_width` is in pixels of the screen.
pub fn type_size(canvas_width: Int) -> Int {
  // The type is at least 11 pixels of the screen, even if the canvas's width was rounded up.
  claim if canvas_width >= 200 { result * (canvas_width - 1) >= 11 * picture_width }

  // The longest warning is under 16 times as wide as its type's size, and has to fit.
  claim 16 * result <= picture_width

  max(usual_size, (smallest_type * picture_width).ceil_div(max(canvas_width, narrowest_canvas)))
}

// This is far beyond the picture, and only keeps sums of lengths from overflowing.
const longest = 1_000_000_000
pub type Length = Int where -longest <= it <= longest

pub fn whole(length: F64) -> Length { length.to_int_clamped(-longest, longest) }

// The rectangle that a warning takes up.
pub data Patch { left: Length, top: Length, width: Length, height: Length }

pub fn Patch.center(self) -> Vector {
  Vector(F64(@left), F64(@top)) + Vector(F64(@width), F64(@height)) / 2.0
}

// Where each warning goes, given where it would go if nothing were in the way.
pub fn arrange(wanted: [Patch]) -> List<Patch> {
  // No warning is dropped or shrunk, and each is wholly inside the picture, unless it's larger.
  claim result.size == wanted.size
  claim every i, patch in result {
    patch.width == wanted[i].width and patch.height == wanted[i].height
  }

  claim every patch in result {
    if patch.width <= picture_width and patch.height <= picture_height {
      patch.left >= 0
        and patch.left + patch.width <= picture_width
        and patch.top >= 0
        and patch.top + patch.height <= picture_height
    }
  }

  var placed = List<Patch>()
  for patch in wanted { placed.push(patch.moved_inside().moved_clear_of(placed)) }

  placed
}

fn Patch.moved_inside(self) -> Patch {
  Patch {
    ..self,
    left: max(0, min(@left, picture_width - @width)),
    top: max(0, min(@top, picture_height - @height)),
  }
}

// Moves up or down to the nearest free line. If there's none, an overlap is better than no warning.
fn Patch.moved_clear_of(self, others: [Patch]) -> Patch {
  tops = [@top] + others.flat_map(other => [other.top + other.height, other.top - @height])
  choices = tops.map(top => Patch { ..self, top: top.clamp(-longest, longest) }.moved_inside())
  free = choices.filter(choice => not others.any(other => other.overlaps(choice)))
  free.min_by(choice => (choice.top - @top).abs()) else self
}

fn Patch.overlaps(self, other: Patch) -> Bool {
  -@width < @left - other.left < other.width and -@height < @top - other.top < other.height
}
