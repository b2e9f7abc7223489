// The canvas, and the loop that moves the game on and paints it.
import browser
import ./aiming
import ./focus
import ./game
import ./paint/scene { Easel }
import ./pointer
import ./status

// A hidden tab gets no frames, so a longer gap than this many seconds counts as this long.
const longest_frame = 0.25

fn animate(canvas: HTMLCanvasElement) {
  var easel = Easel(canvas)
  var last_frame = await Window.next_frame()
  loop {
    easel.paint(last_frame / 1000.0)
    now = await Window.next_frame()
    game.advance(now, min((now - last_frame) / 1000.0, longest_frame), aiming.drawn_back)
    last_frame = now
  }
}

pub view Cafe(children: view()) {
  <div id="stage" class="stage">
    <canvas
      id="floor"
      tabindex="0"
      width="1000"
      height="640"
      role="img"
      aria-label="The café floor"
      class.pulling={aiming.is_taut}
      on.mount={await animate(element)}
      on.pointerdown={
        focus.after_press_on_floor(event)
        pointer.press(event)
      }
      on.pointermove={pointer.move(event)}
      on.pointerup={pointer.lift(event)}
      on.pointerleave={aiming.stop_following()}
      on.pointercancel={pointer.lose(event)}
    ></canvas>
    <p role="status">{status.line}</p>
    children()
  </div>
}
