// What a player does and sees, for the page tests.
import test_tabs { BoundingBox, BrowserTab, TestColor, css, open_blank_tab, wait }
import ./colors
import ./paint/camera
import ./rules/level { Level, Side, Thump }
import ./rules/levels
import ./rules/vector { Vector }

pub const canvas = css("canvas")
pub const sentence = css(".stage [role=status]")
pub const toward_left = "A tick toward left first"
pub const toward_right = "A tick toward right first"

pub fn weight_button(side: Side) -> Text { css(".weights button:nth-child({Int(side) + 1})") }

fn room_selector(room: Level) -> Text {
  index = levels.all.find_where(it => it.name == room.name) else panic("it's one of the rooms")
  "nav button:nth-child({index + 1})"
}

// Opening the café

// A touch screen gets larger type and controls, so it has a layout of its own.
pub data Screen { width: Int, height: Int, is_touch: Bool = false, pixel_ratio: F64 = 1.0 }

pub fn Screen.new(width: Int, height: Int, is_touch: Bool = false) -> Screen {
  Screen { width, height, is_touch }
}

pub const laptop = Screen(1366, 768)
pub const phone = Screen(360, 740, is_touch: true)

// Tabs of the same browser share their saved stars.
pub fn open_cafe(screen: Screen? = none, browser: Str = "tab") -> BrowserTab {
  tab = open_blank_tab(browser: browser)
  if screen is some(chosen) {
    if chosen.is_touch { tab.add_touch_screen() }
    tab.resize(chosen.width, chosen.height, pixel_ratio: chosen.pixel_ratio)
  }

  tab.visit("/")
  tab.set_frame_rate(5)
  tab
}

pub fn open_room(room: Level, screen: Screen? = none, after: [Thump] = []) -> BrowserTab {
  tab = open_cafe(screen: screen)
  choose_room(tab, room)
  play(tab, after)
  tab
}

pub fn choose_room(tab: BrowserTab, room: Level) { tab.click(css(room_selector(room))) }

// Presses Tab, from the floor, until this button has the focus.
pub fn tab_to(tab: BrowserTab, button: Str) {
  tab.focus(canvas)
  for _ in 0..10 {
    if not tab.is_focused(button) { tab.press("tab") }
  }

  expect tab.is_focused(button)
}

// Aiming

// Where a place in the room is on the screen, measured from the canvas's corner.
pub fn pixel_of(tab: BrowserTab, column: F64, row: F64, above: F64 = 0.0) -> Vector {
  camera.project(Vector(column, row), above: above)
    * (tab.bounding_box(canvas).width / camera.width)
}

pub fn point_at(tab: BrowserTab, column: Int, row: Int, pulled: F64 = 0.0) {
  pixel = pixel_of(tab, F64(column), F64(row))
  tab.point_at(canvas, pixel.x - pulled, pixel.y)
}

pub fn click_floor(tab: BrowserTab, column: Int, row: Int) {
  point_at(tab, column, row)
  tab.pointer_down()
  tab.pointer_up()
}

// A pull of this many pixels has a force of 39, which wins First Order from (40, 42).
pub const winning_pull = 72.0

// The mouse pulls to the left, and its button stays down.
pub fn pull_by_mouse(tab: BrowserTab, column: Int, row: Int, pixels: F64) {
  point_at(tab, column, row)
  tab.pointer_down()
  point_at(tab, column, row, pulled: pixels)
}

// The first finger pulls down the screen, and isn't lifted.
pub fn pull_by_finger(tab: BrowserTab, column: Int, row: Int, pixels: F64) {
  start = pixel_of(tab, F64(column), F64(row))
  tab.finger_down(canvas, start.x, start.y)
  tab.finger_move(canvas, start.x, start.y + pixels)
}

pub fn aim_thump(tab: BrowserTab, thump: Thump) {
  for side in thump.sides() {
    blow = thump.blow(side)
    click_floor(tab, blow.spot.column, blow.spot.row)
    tab.type("Force", "{blow.force}")
  }

  if thump.is_pair() { tab.type("Gap", "{thump.gap()}") }
}

// Swinging

// Waits for the weight to land and the floor to come to rest.
pub fn wait_for_calm() { wait(4s) }

// This returns at once, while the weight is still falling.
pub fn swing_thump(tab: BrowserTab, thump: Thump) {
  aim_thump(tab, thump)
  tab.click("Swing")
}

pub fn play(tab: BrowserTab, thumps: [Thump]) {
  for thump in thumps {
    swing_thump(tab, thump)
    wait_for_calm()
  }
}

// Plays a thump at the mark as it stands.
pub fn swing_with(tab: BrowserTab, force: Int) {
  tab.type("Force", "{force}")
  tab.click("Swing")
  wait_for_calm()
}

// Wins First Order, once another tab has saved two stars for every other room.
pub fn serve_last_room(tab: BrowserTab) {
  others = levels.all[1..].map(puzzle => "\"{puzzle.name}\":2").join(",")
  tab.store(:local, "scores", "\{\"best\":\{{others}}}")
  swing_with(tab, 39)
}

// Reading the page

// The cups served, the thumps and the sips spilled.
pub fn tally(tab: BrowserTab) -> List<Text> { tab.texts(css(".tally dd")) }

pub fn status(tab: BrowserTab) -> Text { tab.texts(sentence).join("") }

pub fn is_shaking(tab: BrowserTab) -> Bool {
  status(tab) == "Press the floor to hurry the ripples along."
}

pub fn room_name(tab: BrowserTab) -> Text { tab.texts(css(".slip h2")).join("") }

// What the slip says of each cup.
pub fn fates(tab: BrowserTab) -> List<Text> { tab.texts(css(".fate")) }

// Each weight's force and mark, and then the gap.
pub fn pair_shown(tab: BrowserTab) -> List<Text> { tab.texts(css(".weights button, .gap b")) }

pub fn has_card(tab: BrowserTab) -> Bool { tab.is_visible(css(".verdict")) }

pub fn stars_on_card(tab: BrowserTab) -> Int { tab.count(css(".verdict .met")) }

pub fn stars_of(tab: BrowserTab, room: Level) -> Int {
  tab.count(css("{room_selector(room)} .earned"))
}

pub fn is_scrolled(tab: BrowserTab) -> Bool { tab.bounding_box(css("main")).y != 0.0 }

pub fn window_of(width: Int, height: Int) -> BoundingBox {
  BoundingBox { x: 0.0, y: 0.0, width: F64(width), height: F64(height) }
}

// Whether there's a target, and all of each is inside the frame.
pub fn fits(tab: BrowserTab, target: Str, frame: BoundingBox) -> Bool {
  boxes = tab.bounding_boxes(target)
  not boxes.is_empty() and boxes.all(box => {
    box.x >= frame.x
      and box.y >= frame.y
      and box.x + box.width <= frame.x + frame.width
      and box.y + box.height <= frame.y + frame.height
  })
}

pub fn color_at(tab: BrowserTab, column: F64, row: F64, above: F64 = 0.0) -> TestColor {
  wait(200ms)
  pixel = pixel_of(tab, column, row, above: above)
  tab.color_at(canvas, pixel.x, pixel.y)
}

// This looks for the tea at the brim of a full teacup.
pub fn has_cup_at(tab: BrowserTab, column: F64, row: F64) -> Bool {
  color_at(tab, column, row, above: 4.3) == colors.tea
}

// This looks for the cross hair at the front of the mark.
pub fn is_aimed_at(tab: BrowserTab, column: F64, row: F64, force: Int) -> Bool {
  color_at(tab, column, row + 3.8) == colors.white and tab.value("Force") == "{force}"
}
