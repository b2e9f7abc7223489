// What keeps the floor's warnings readable on any screen. Lengths are in the picture's units.
import ./camera

const picture_width = camera.width.to_int_clamped()

const usual_size = 17

// `canvas_width` is in pixels of the screen.
pub fn type_size(canvas_width: Int) -> Int {
  // The type is at least 11 pixels of the screen, even if the canvas's width was rounded up.
  claim if canvas_width >= 200 { result * (canvas_width - 1) >= 11 * picture_width }

  usual_size
}
