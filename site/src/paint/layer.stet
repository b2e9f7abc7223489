// Canvases that are drawn on in the picture's units, and that remember which room they show.
import browser
import ../rules/room { Room }
import ./brush { Pen }
import ./camera
import ./kept { Kept }

pub type Layer { canvas: HTMLCanvasElement, pub readonly pen: Pen, paint: Kept<Room> = Kept() }

pub fn Layer.new(canvas: HTMLCanvasElement) -> Layer {
  kept.watch(canvas)
  Layer { canvas, pen: canvas.get_context("2d") else panic("a new canvas has a 2D context") }
}

pub fn Layer.hidden() -> Layer { Layer(document.create_element("canvas")) }

pub fn Layer.resize(edit self, width: Int) {
  scale = F64(width) / camera.width
  height = (camera.height * scale).round().to_int_clamped(low: 1)
  if (@canvas.width, @canvas.height) != (width, height) {
    @canvas.width = width
    @canvas.height = height
    @paint = Kept()  // A change of size wipes it.
  }

  @pen.set_transform(scale, 0, 0, F64(height) / camera.height, 0, 0)
  @pen.line_cap = :round
  @pen.line_join = :round
}

// Copies this layer onto another. It's only repainted if its paint has gone stale.
pub fn Layer.copy_to(edit self, target: Layer, plan: Room, repaint: fn(Pen)) {
  @resize(target.canvas.width)
  @paint.repaint_if_stale(plan, () => {
    @pen.clear_rect(0, 0, camera.width, camera.height)
    repaint(@pen)
  })

  target.pen.draw_image(@canvas, 0, 0, camera.width, camera.height)
}
