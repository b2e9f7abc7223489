// Canvases that are drawn on in the picture's units, and that remember which room they show.
import browser
import ../rules/room { Room }
import ./brush { Pen }
import ./camera
import ./resets

pub type Layer {
  canvas: HTMLCanvasElement,
  pub readonly pen: Pen,
  shown: Room? = none,
  shown_at_reset: Int = 0,
}

pub fn Layer.new(canvas: HTMLCanvasElement) -> Layer {
  resets.watch(canvas)
  Layer { canvas, pen: canvas.get_context("2d") else panic("a new canvas has a 2D context") }
}

pub fn Layer.hidden() -> Layer { Layer(document.create_element("canvas")) }

pub fn Layer.resize(edit self, width: Int) {
  scale = F64(width) / camera.width
  height = (camera.height * scale).round().to_int_clamped(low: 1)
  if (@canvas.width, @canvas.height) != (width, height) {
    @canvas.width = width
    @canvas.height = height
    @shown = none
  }

  @pen.set_transform(scale, 0, 0, F64(height) / camera.height, 0, 0)
  @pen.line_cap = :round
  @pen.line_join = :round
}

// Copies this layer onto another. It's only repainted if the room or the size has changed, or the
// browser has reset its graphics.
pub fn Layer.copy_to(edit self, target: Layer, plan: Room, repaint: fn(Pen)) {
  @resize(target.canvas.width)
  if @shown != plan or @shown_at_reset != resets.count {
    @pen.clear_rect(0, 0, camera.width, camera.height)
    repaint(@pen)
    @shown = plan
    @shown_at_reset = resets.count
  }

  target.pen.draw_image(@canvas, 0, 0, camera.width, camera.height)
}
