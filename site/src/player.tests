// What a player does and sees, for the page tests.
import test_tabs { BrowserTab, TestColor, css, open_blank_tab, open_tab, wait }
import ./paint/camera
import ./rules/level { Side, Thump }
import ./rules/vector { Vector }

pub fn open_cafe() -> BrowserTab {
  tab = open_tab("/")
  tab.set_frame_rate(5)
  tab
}

// A touch screen gets larger type and controls, so it has a layout of its own.
pub fn open_sized(width: Int, height: Int, is_touch: Bool) -> BrowserTab {
  tab = open_blank_tab()
  if is_touch { tab.add_touch_screen() }
  tab.resize(width, height)
  tab.visit("/")
  tab.set_frame_rate(5)
  tab
}

// Whether all of it is in a window of this height, without scrolling.
pub fn is_on_screen(tab: BrowserTab, target: Str, height: Int) -> Bool {
  box = tab.bounding_box(target)
  tab.bounding_box(css("main")).y == 0.0 and box.y >= 0.0 and box.y + box.height <= F64(height)
}

// Waits for the weight to land and the floor to come to rest.
pub fn wait_for_calm() { wait(4s) }

pub fn swing_with(tab: BrowserTab, force: Int) {
  tab.type("Force", "{force}")
  tab.click("Swing")
  wait_for_calm()
}

// The cups served, the thumps and the sips spilled.
pub fn tally(tab: BrowserTab) -> List<Text> { tab.texts(css(".tally dd")) }

pub fn status(tab: BrowserTab) -> Text { tab.texts(css(".stage [role=status]")).join("") }

pub fn is_shaking(tab: BrowserTab) -> Bool {
  status(tab) == "Press the floor to hurry the ripples along."
}

pub fn has_card(tab: BrowserTab) -> Bool { tab.is_visible(css(".verdict")) }

pub fn room_name(tab: BrowserTab) -> Text { tab.texts(css(".slip h2")).join("") }

pub const canvas = css("canvas")

// Where a place in the room is on the screen, measured from the canvas's corner.
pub fn pixel_of(tab: BrowserTab, column: F64, row: F64, above: F64 = 0.0) -> Vector {
  camera.project(Vector(column, row), above: above)
    * (tab.bounding_box(canvas).width / camera.width)
}

pub fn color_at(tab: BrowserTab, column: F64, row: F64, above: F64 = 0.0) -> TestColor {
  wait(200ms)
  pixel = pixel_of(tab, column, row, above: above)
  tab.color_at(canvas, pixel.x, pixel.y)
}

pub fn choose_room(tab: BrowserTab, number: Int) {
  tab.click(css("nav button:nth-child({number})"))
}

// What the slip says of each cup.
pub fn fates(tab: BrowserTab) -> List<Text> { tab.texts(css(".fate")) }

pub fn point_at(tab: BrowserTab, column: Int, row: Int, pulled: F64 = 0.0) {
  pixel = pixel_of(tab, F64(column), F64(row))
  tab.point_at(canvas, pixel.x - pulled, pixel.y)
}

pub fn click_floor(tab: BrowserTab, column: Int, row: Int) {
  point_at(tab, column, row)
  tab.pointer_down()
  tab.pointer_up()
}

pub fn weight_button(side: Side) -> Text { css(".weights button:nth-child({Int(side) + 1})") }

// Each weight's force and mark, and then the gap.
pub fn pair_shown(tab: BrowserTab) -> List<Text> { tab.texts(css(".weights button, .gap b")) }

pub fn aim_thump(tab: BrowserTab, thump: Thump) {
  for side in thump.sides() {
    blow = thump.blow(side)
    click_floor(tab, blow.spot.column, blow.spot.row)
    tab.type("Force", "{blow.force}")
  }

  if thump.is_pair() { tab.type("Gap", "{thump.gap()}") }
}

pub fn swing_thump(tab: BrowserTab, thump: Thump) {
  aim_thump(tab, thump)
  tab.click("Swing")
}

pub fn swing_at(tab: BrowserTab, column: Int, row: Int, force: Int) {
  click_floor(tab, column, row)
  tab.type("Force", "{force}")
  tab.click("Swing")
}
