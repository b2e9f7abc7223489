// Paint that's kept on a canvas from one frame to the next. It goes stale when what it shows has
// changed, or when the browser has reset its graphics.
import browser

// A reset gives each canvas back blank, and not all at once, so every one has to be watched.
var resets = 0

pub fn watch(canvas: HTMLCanvasElement) { canvas.on_contextrestored(_ => @resets += 1) }

pub fn watch_offscreen(canvas: OffscreenCanvas) { canvas.on_contextrestored(_ => @resets += 1) }

// What a canvas was last painted with.
pub type Kept<T: Equal + Copy> { subject: T? = none, painted_at_reset: Int = 0 }

pub fn Kept.new() -> Kept<T> { Kept {} }

pub fn Kept.repaint_if_stale(edit self, subject: T, repaint: fn()) {
  from subject

  if @subject is some(shown) and shown == subject and @painted_at_reset == kept.resets { return }
  repaint()
  @subject = subject
  @painted_at_reset = kept.resets
}
