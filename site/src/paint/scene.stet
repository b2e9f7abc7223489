// The whole picture, painted from back to front.
import browser
import ../game
import ../rules/cup { Cup }
import ../rules/level { Side }
import ../rules/room { Pillar, Room, columns, rows }
import ../rules/round { Round }
import ../rules/weight { Weight }
import ./backdrop
import ./brush { Pen }
import ./camera
import ./chalk
import ./crane
import ./crockery
import ./effects
import ./floorboards { rise_at }
import ./kept { Kept }
import ./labels
import ./layer { Layer }
import ./lettering
import ./markings
import ./walls
import ./wash

// More pixels than this would cost frames, and nobody would see them.
const most_pixels_across = 2000

pub type Easel {
  canvas: HTMLCanvasElement,
  screen: Layer,
  site: Layer,
  still_floor: Layer,
  masonry: Layer,
  light: OffscreenCanvas,
  jolt_map: OffscreenCanvas,
  mapped_jolts: Kept<List<F64>> = Kept(),
}

pub fn Easel.new(canvas: HTMLCanvasElement) -> Easel {
  Easel {
    canvas,
    screen: Layer(canvas),
    site: Layer.hidden(),
    still_floor: Layer.hidden(),
    masonry: Layer.hidden(),
    light: wash.new_sheet(),
    jolt_map: wash.new_sheet(),
  }
}

pub fn Easel.paint(edit self, seconds: F64) {
  pixels_across = F64(@canvas.client_width) * window.device_pixel_ratio
  @screen.resize(pixels_across.to_int_clamped(1, most_pixels_across))

  plan = game.attempt.level.room
  @site.copy_to(@screen, plan, pen => {
    backdrop.paint(pen)
    crane.paint_jib(pen)
  })

  if not Window.matches_media("(prefers-reduced-motion: reduce)") {
    for (item, age) in game.history { @screen.pen.translate(0, effects.recoil(item, age)) }
  }

  @paint_floor(game.attempt)
  @masonry.copy_to(@screen, plan, pen => walls.paint(pen, plan))
  paint_contents(@screen.pen, seconds, lettering.type_size(@canvas.client_width))
}

fn paint_contents(pen: Pen, seconds: F64, label_size: Int) {
  paint_saucers(pen, game.attempt)
  if game.is_ready {
    for side in game.aim.sides() { paint_mark(pen, side) }
  }

  if game.foreseen is some(foreseen) {
    for prospect in foreseen.prospects { chalk.paint_prospect(pen, prospect) }
  }

  paint_uprights(pen, game.attempt, seconds)
  if game.attempt.stage() != :shaking {
    prospects = game.foreseen?.prospects else []
    labels.paint(pen, game.attempt.tea_set.cups, game.aim, prospects, F64(label_size))
  }

  for (item, age) in game.history { effects.paint(pen, item, age) }
}

fn paint_mark(pen: Pen, side: Side) {
  spot = game.aim.blow(side).spot
  is_allowed = game.refusal?.side != side and game.attempt.mark_fault(side, spot) is none
  if game.aim.is_pair() and side == game.chosen { markings.paint_halo(pen, spot.center()) }
  markings.paint_mark(pen, spot.center(), is_allowed)
}

fn Easel.paint_floor(edit self, attempt: Round) {
  pen = @screen.pen
  pen.save()
  clip_to(pen, attempt.level.room)
  if attempt.stage() == :shaking {
    floorboards.paint(pen, attempt.floor)
    floorboards.paint_light(pen, @light, attempt.floor)
  } else {
    @still_floor.copy_to(@screen, attempt.level.room, it => floorboards.paint(it, attempt.floor))
  }

  if game.foreseen is some(foreseen) { @paint_jolts(foreseen.jolts) }
  for (item, age) in game.history { effects.paint_stain(pen, item, age) }
  for side in game.aim.sides() { markings.paint_reach(pen, attempt.level.reach.zone(side)) }
  for ball in game.balls { crane.paint_shadow(pen, ball, load()) }
  pen.restore()
}

fn Easel.paint_jolts(edit self, jolts: List<F64>) {
  require jolts.size == columns * rows

  @mapped_jolts.repaint_if_stale(jolts, () => {
    wash.mix(@jolt_map, point => chalk.tint_at(jolts, point))
  })

  wash.lay(@screen.pen, @jolt_map)
}

fn load() -> crane.Load {
  if game.aim.is_pair() { :half_ton } else { :ton }
}

fn clip_to(pen: Pen, plan: Room) {
  brush.trace_line(pen, plan.outline.map(corner => camera.project(corner)))
  pen.clip()
}

fn paint_saucers(pen: Pen, attempt: Round) {
  for saucer, center in attempt.tea_set.saucers {
    is_taken = attempt.tea_set.is_taken(saucer)
    crockery.paint_saucer(pen, center, rise_at(attempt.floor, center), is_taken)
  }
}

// These can hide each other, so they're painted in order of depth.
type Upright = cup(Cup) | pillar(Pillar) | weight(Weight)

fn paint_uprights(pen: Pen, attempt: Round, seconds: F64) {
  cups = attempt.tea_set.cups
  for piece in cups {
    crockery.paint_shadow(pen, piece, rise_at(attempt.floor, piece.position))
  }

  uprights = cups.map(piece => (piece.position.y, Upright.cup(piece)))
    + attempt.level.room.pillars.map(pillar => (pillar.center.y, Upright.pillar(pillar)))
    + game.balls.map(ball => (ball.position.y, Upright.weight(ball)))
  for (_, upright) in uprights.sorted_by(((depth, _)) => depth) {
    match upright {
      :cup(piece) => {
        place = effects.shown_position(piece, game.history)
        crockery.paint_cup(pen, piece, place, rise_at(attempt.floor, place), seconds)
      }
      :pillar(pillar) => walls.paint_pillar(pen, pillar, attempt.tea_set.positions())
      :weight(ball) => crane.paint_weight(pen, ball, load(), attempt.tea_set.positions())
    }
  }
}
