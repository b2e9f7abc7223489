// When the browser resets its graphics, it gives each canvas back blank, and not all at once.
import browser

// Paint that's kept on a canvas is only good for as long as this stays the same.
pub var count = 0

pub fn watch(canvas: HTMLCanvasElement) { canvas.on_contextrestored(_ => @count += 1) }

pub fn watch_offscreen(canvas: OffscreenCanvas) { canvas.on_contextrestored(_ => @count += 1) }
