// What keeps the floor's warnings readable on any screen. Lengths are in the picture's units.
import ./camera

const picture_width = camera.width.to_int_clamped()

const usual_size = 17

// These two are in pixels of the screen. On a canvas that's narrower still, the type shrinks with
// the picture, so that the longest warning fits.
const smallest_type = 12
const narrowest_canvas = 200

// `canvas_width` is in pixels of the screen.
pub fn type_size(canvas_width: Int) -> Int {
  // The type is at least 11 pixels of the screen, even if the canvas's width was rounded up.
  claim if canvas_width >= 200 { result * (canvas_width - 1) >= 11 * picture_width }

  max(usual_size, (smallest_type * picture_width).ceil_div(max(canvas_width, narrowest_canvas)))
}
