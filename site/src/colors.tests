// The picture's colors, for the page tests. They're written out, and not taken from the painters.
import test_tabs { TestColor }

fn opaque(r: Int, g: Int, b: Int) -> TestColor { TestColor { r, g, b, a: 255 } }

pub const tea = opaque(164, 80, 15)
pub const plaster = opaque(247, 236, 214)
pub const doily_gold = opaque(255, 217, 112)

// A mark that's allowed has this, and so do the dots of a plain hop.
pub const white = opaque(255, 253, 248)
pub const cross_red = opaque(255, 92, 77)
pub const halo_yellow = opaque(244, 196, 48)

pub const target_green = opaque(92, 242, 160)
pub const spill_red = opaque(255, 107, 92)
pub const echo_blue = opaque(143, 216, 255)

pub const china_badge = opaque(194, 53, 106)
pub const teacup_badge = opaque(47, 102, 196)

pub fn difference(a: TestColor, b: TestColor) -> Int {
  (a.r - b.r).abs() + (a.g - b.g).abs() + (a.b - b.b).abs()
}
