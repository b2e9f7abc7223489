// The whole picture, painted from back to front.
import browser
import ../game
import ../rules/cup { Cup }
import ../rules/room { Pillar }
import ../rules/round { Round }
import ./backdrop
import ./brush { Pen }
import ./camera
import ./crane
import ./crockery
import ./floorboards { rise_at }
import ./markings
import ./walls
import ./wash

// More pixels than this would cost frames, and nobody would see them.
const most_pixels_across = 2000

pub type Easel { canvas: HTMLCanvasElement, pen: Pen, sheet: OffscreenCanvas }

pub fn Easel.new(canvas: HTMLCanvasElement) -> Easel {
  pen = canvas.get_context("2d") else panic("a new canvas has a 2D context")
  Easel { canvas, pen, sheet: wash.new_sheet() }
}

pub fn Easel.paint(self, seconds: F64) {
  attempt = game.attempt
  @fit_to_screen()
  backdrop.paint(@pen)
  crane.paint_jib(@pen)
  @paint_floor(attempt)
  walls.paint(@pen, attempt.level.room)
  @paint_saucers(attempt)
  if game.is_ready {
    markings.paint_mark(@pen, game.aim.spot.center(), game.can_swing)
  }

  @paint_uprights(attempt, seconds)
}

fn Easel.fit_to_screen(self) {
  wanted = F64(@canvas.client_width) * window.device_pixel_ratio
  width = wanted.to_int_clamped(1, most_pixels_across)
  scale = F64(width) / camera.width
  if @canvas.width != width {
    @canvas.width = width
    @canvas.height = (camera.height * scale).round()
  }

  @pen.set_transform(scale, 0, 0, scale, 0, 0)
  @pen.line_cap = :round
  @pen.line_join = :round
}

fn Easel.paint_floor(self, attempt: Round) {
  @pen.save()
  brush.trace_line(@pen, attempt.level.room.outline.map(corner => camera.project(corner)))
  @pen.clip()
  floorboards.paint(@pen, attempt.floor)
  if attempt.stage() == :shaking { floorboards.paint_light(@pen, @sheet, attempt.floor) }
  markings.paint_reach(@pen, attempt.level.reach)
  crane.paint_shadow(@pen, game.ball)
  @pen.restore()
}

fn Easel.paint_saucers(self, attempt: Round) {
  for saucer, center in attempt.tea_set.saucers {
    is_taken = attempt.tea_set.is_taken(saucer)
    crockery.paint_saucer(@pen, center, rise_at(attempt.floor, center), is_taken)
  }
}

// These can hide each other, so they're painted in order of depth.
type Upright = cup(Cup) | pillar(Pillar) | weight

fn Easel.paint_uprights(self, attempt: Round, seconds: F64) {
  cups = attempt.tea_set.cups
  for piece in cups {
    crockery.paint_shadow(@pen, piece, rise_at(attempt.floor, piece.position))
  }

  uprights = cups.map(piece => (piece.position.y, Upright.cup(piece)))
    + attempt.level.room.pillars.map(pillar => (pillar.center.y, Upright.pillar(pillar)))
    + [(game.ball.position.y, Upright.weight)]
  for (_, upright) in uprights.sorted_by(((depth, _)) => depth) {
    match upright {
      :cup(piece) =>
        crockery.paint_cup(@pen, piece, rise_at(attempt.floor, piece.position), seconds)
      :weight => crane.paint_weight(@pen, game.ball)
      :pillar(pillar) => walls.paint_pillar(@pen, pillar, attempt.tea_set.positions())
    }
  }
}
