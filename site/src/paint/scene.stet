// The whole picture, painted from back to front.
import browser
import ../rules/round { Round }
import ./brush { Pen }
import ./camera
import ./floorboards
import ./walls
import ./wash

// More pixels than this would cost frames, and nobody would see them.
const most_pixels_across = 2000

pub type Easel { canvas: HTMLCanvasElement, pen: Pen, sheet: OffscreenCanvas }

pub fn Easel.new(canvas: HTMLCanvasElement) -> Easel {
  pen = canvas.get_context("2d") else panic("a new canvas has a 2D context")
  Easel { canvas, pen, sheet: wash.new_sheet() }
}

pub fn Easel.paint(self, attempt: Round) {
  @fit_to_screen()
  @paint_floor(attempt)
  walls.paint(@pen, attempt.level.room)
  for pillar in attempt.level.room.pillars { walls.paint_pillar(@pen, pillar) }
}

fn Easel.fit_to_screen(self) {
  wanted = F64(@canvas.client_width) * window.device_pixel_ratio
  width = wanted.to_int_clamped(1, most_pixels_across)
  scale = F64(width) / camera.width
  if @canvas.width != width {
    @canvas.width = width
    @canvas.height = (camera.height * scale).round()
  }

  @pen.set_transform(scale, 0, 0, scale, 0, 0)
  @pen.line_cap = :round
  @pen.line_join = :round
}

fn Easel.paint_floor(self, attempt: Round) {
  @pen.save()
  brush.trace_line(@pen, attempt.level.room.outline.map(corner => camera.project(corner)))
  @pen.clip()
  floorboards.paint(@pen, attempt.floor)
  if attempt.stage() == :shaking { floorboards.paint_light(@pen, @sheet, attempt.floor) }
  @pen.restore()
}
