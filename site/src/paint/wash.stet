// A soft layer of color over the floor. It's worked out coarsely, and the browser smooths it.
import browser
import ../rules/vector { Vector }
import ./brush { Pen }
import ./camera
import ./kept

// The wash covers the band of the picture that has the floor, in squares of this size.
const grain = 4.0
const top = 208.0
const across = 250
const down = 94

pub data Tint { red: u8, green: u8, blue: u8, opacity: F64 }

// Blends in another tint's color, by a share from 0 to 1.
pub fn Tint.toward(self, other: Tint, share: F64) -> Tint {
  Tint {
    ..self,
    red: between(@red, other.red, share),
    green: between(@green, other.green, share),
    blue: between(@blue, other.blue, share),
  }
}

fn between(from: u8, to: u8, share: F64) -> u8 {
  u8((F64(from) + (F64(to) - F64(from)) * share).to_int_clamped(0, 255))
}

pub fn new_sheet() -> OffscreenCanvas {
  sheet = OffscreenCanvas(across, down)
  kept.watch_offscreen(sheet)
  sheet
}

// Covers a sheet with the tint for each place on the floor.
pub fn mix(sheet: OffscreenCanvas, tint_at: fn(Vector) -> Tint) {
  var pixels = List.filled(across * down * 4, u8(0))
  for row in 0..down {
    for column in 0..across {
      pixel = Vector((F64(column) + 0.5) * grain, top + (F64(row) + 0.5) * grain)
      tint = tint_at(camera.floor_under(pixel))
      at = (row * across + column) * 4
      pixels[at] = tint.red
      pixels[at + 1] = tint.green
      pixels[at + 2] = tint.blue
      pixels[at + 3] = u8((tint.opacity * 255.0).to_int_clamped(0, 255))
    }
  }

  pen = sheet.get_context("2d") else panic("a sheet has a 2D context")
  pen.put_image_data(ImageData(Uint8ClampedArray(pixels), across), 0, 0)
}

pub fn lay(pen: Pen, sheet: OffscreenCanvas) {
  pen.draw_image(sheet, 0, top, F64(across) * grain, F64(down) * grain)
}
