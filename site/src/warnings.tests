// What the floor and the slip warn of while the player aims.
import test_tabs { BrowserTab, TestColor, css, wait }
import ./player { canvas, choose_room, click_floor, open_cafe, pixel_of, swing_with, tally }
import ./rules/vector { Vector }

with test_tabs

const laptop = (1366, 768)
const phone = (390, 800)

const red = TestColor { r: 255, g: 107, b: 92 }
const blue = TestColor { r: 143, g: 216, b: 255 }

fn open_room(number: Int, screen: (Int, Int) = laptop) -> BrowserTab {
  tab = open_cafe()
  tab.resize(screen.0, screen.1, pixel_ratio: if screen == phone { 3.0 } else { 1.0 })
  choose_room(tab, number)
  tab
}

fn aim(tab: BrowserTab, column: Int, row: Int, force: Int) {
  click_floor(tab, column, row)
  tab.type("Force", "{force}")
  wait(400ms)
}

fn slip_says(tab: BrowserTab, row: Int) -> List<Text> {
  tab.texts(css(".cups li:nth-child({row}) .fate"))
}

// Thin strokes blend with their dark edge, so a color that's near the ink's counts too.
fn is_inked(tab: BrowserTab, x: F64, y: F64, ink: TestColor) -> Bool {
  seen = tab.color_at(canvas, x, y)
  (seen.r - ink.r).abs() + (seen.g - ink.g).abs() + (seen.b - ink.b).abs() < 40
}

// Follows a line of writing to the left or the right, until there's a gap too wide for a space.
fn end_of_writing(tab: BrowserTab, start: Vector, step: F64, ink: TestColor) -> F64 {
  width = tab.bounding_box(canvas).width
  var x = start.x, end = start.x
  while 0.0 <= x < width - 1.0 and (x - end).abs() < 30.0 {
    if is_inked(tab, x, start.y, ink) { end = x }
    x += step
  }

  end
}

// A test can't read words off a canvas, so this goes by the length of the writing under a landing.
// On a laptop, each of the two warnings takes about 110 pixels.
fn warnings_under(tab: BrowserTab, column: F64, row: F64, ink: TestColor, drop: F64 = 24.0) -> Int {
  start = pixel_of(tab, column, row) + Vector(0.0, drop)
  length = end_of_writing(tab, start, 1.0, ink) - end_of_writing(tab, start, -1.0, ink)
  (length / 110.0).round().to_int_clamped()
}

test "a cup that will spill on its saucer and be tossed off again has both warnings" {
  set_time_limit(120s)
  tab = open_room(8)
  aim(tab, 40, 43, 52)
  expect warnings_under(tab, 90.0, 54.0, red) == 2
  expect slip_says(tab, 1) == ["spills", "hops again"] and slip_says(tab, 2) == ["stays"]
  expect player.color_at(tab, 90.0, 54.0) == TestColor { ..red, a: 255 }
  swing_with(tab, 52)
  expect tally(tab) == ["0 of 2", "1 par 1", "1"]
}

test "a cup that will spill the rest of its tea on later hops has both warnings" {
  set_time_limit(120s)
  tab = open_room(8)
  aim(tab, 35, 54, 87)
  expect slip_says(tab, 1) == ["spills", "hops again"] and slip_says(tab, 2) == ["on target"]

  // They've moved down, off the mug and its landing, and a line leads back to the teacup's.
  expect warnings_under(tab, 110.8, 39.5, red) == 2
  on_line = pixel_of(tab, 111.2, 35.5) + Vector(0.0, 20.0)
  expect is_inked(tab, on_line.x, on_line.y, red)
  swing_with(tab, 87)
  expect tally(tab)[2] == "5" and player.status(tab) == "A cup has run dry."
}

test "a cup that will only spill on a later hop is warned of that spill" {
  set_time_limit(120s)
  tab = open_room(10)
  aim(tab, 22, 58, 32)
  expect slip_says(tab, 1) == ["spills", "hops again"] and slip_says(tab, 2) == ["hops"]
  expect slip_says(tab, 3) == ["stays"] and slip_says(tab, 4) == ["stays"]

  // The cup's letter is under this landing, so the warnings are over it.
  expect warnings_under(tab, 43.2, 7.6, red, drop: -19.0) == 2
  expect player.color_at(tab, 43.2, 7.6) == TestColor { ..red, a: 255 }
  swing_with(tab, 32)
  expect tally(tab)[2] == "3"
  aim(tab, 42, 70, 74)
  expect slip_says(tab, 1) == ["spills", "hops again"]
  expect slip_says(tab, 2) == ["spills", "hops again"]
}

test "a cup that will only spill has only that warning" {
  set_time_limit(120s)
  tab = open_room(1)
  aim(tab, 40, 42, 39)
  expect warnings_under(tab, 86.0, 42.0, red) == 0
  aim(tab, 40, 42, 45)
  expect warnings_under(tab, 86.0, 42.0, red) == 1 and slip_says(tab, 1) == ["spills"]
  swing_with(tab, 45)
  expect tally(tab) == ["1 of 1", "1 par 1", "1"] and player.status(tab) == "Tea is served."
}

test "a served cup's warnings take the place of \"served\"" {
  set_time_limit(120s)
  tab = open_room(4)
  click_floor(tab, 96, 56)
  swing_with(tab, 17)
  expect slip_says(tab, 2) == ["served"]
  aim(tab, 74, 56, 40)
  expect slip_says(tab, 2) == ["spills", "hops again"] and warnings_under(tab, 34.4, 56.0, red) == 2
  aim(tab, 74, 56, 45)
  expect slip_says(tab, 2) == ["spills"] and warnings_under(tab, 29.3, 56.0, red) == 1
}

test "each cup has its own warnings on the floor" {
  set_time_limit(120s)
  tab = open_room(10)
  aim(tab, 66, 42, 70)
  expect warnings_under(tab, 30.1, 37.6, blue) == 1 and warnings_under(tab, 18.7, 55.0, red) == 2
}

test "each cup has its own warnings on a phone's slip" {
  set_time_limit(120s)
  tab = open_room(10, screen: phone)
  aim(tab, 66, 42, 70)
  expect slip_says(tab, 1) == ["hops again"] and slip_says(tab, 2) == ["spills", "hops again"]
  expect slip_says(tab, 3) == ["hops"] and slip_says(tab, 4) == ["hops"]
  expect tab.bounding_boxes(css(".cups li:nth-child(2) .sips span")).size == 5
  expect not tab.overflows_horizontally(css("html"))
}

test "both warnings fit between the longest name and its sips, and the row doesn't grow" {
  set_time_limit(120s)
  tab = open_room(7, screen: each(laptop, phone, (320, 640)))
  aim(tab, 44, 41, 10)
  first = ".cups li:first-child"
  calm_height = tab.bounding_box(css(first)).height
  aim(tab, 44, 41, 100)
  expect slip_says(tab, 1) == ["spills", "hops again"]

  row = tab.bounding_box(css(first))
  expect row.height == calm_height and not tab.overflows_horizontally(css("html"))
  parts = tab.bounding_boxes(css("{first} :is(.kind, .fate, .sips)"))
  for index, part in parts {
    expect part.x + part.width <= row.x + row.width
    expect row.y <= part.y and part.y + part.height <= row.y + row.height
    expect not parts[..index].any(other => other.overlaps(part))
  }
}

// The height of the ink just below a landing's dot, which is a little less than the type's size.
fn writing_height(tab: BrowserTab, column: F64, row: F64, ink: TestColor) -> F64 {
  corner = pixel_of(tab, column, row) + Vector(-40.0, 5.0)
  across = List.filled_by(80, x => corner.x + F64(x))
  thirds = List.filled_by(54, y => corner.y + F64(y) / 3.0)
  F64(thirds.count(y => across.any(x => is_inked(tab, x, y, ink)))) / 3.0
}

test "on a phone, the floor's warnings are at least 11 pixels tall" {
  set_time_limit(120s)
  tab = open_room(10, screen: phone)
  aim(tab, 66, 42, 70)
  expect writing_height(tab, 18.7, 55.0, red) >= 11.0
}

test "the longest warning is wholly in the picture beside either wall" {
  set_time_limit(120s)
  (screen, size, depth) = each((laptop, 17.0, 24.0), (phone, 12.0, 13.0))
  (room, column, force, landing) = each((1, 40, 100, (114.0, 42.0)), (10, 66, 70, (18.7, 55.0)))
  tab = open_room(room, screen: screen)
  aim(tab, column, 42, force)
  start = pixel_of(tab, landing.0, landing.1) + Vector(0.0, depth)
  (left, right) = (end_of_writing(tab, start, -1.0, red), end_of_writing(tab, start, 1.0, red))

  // The three dots lie below this line, and are as wide as the type's size.
  expect left >= 2.0 and right + size <= tab.bounding_box(canvas).width
  expect right - left > 10.0 * size
}

test "a warning that would cover another goes on the next line" {
  set_time_limit(120s)
  tab = open_room(2)
  aim(tab, 16, 35, 85)
  expect warnings_under(tab, 88.9, 37.4, red) == 2
  expect warnings_under(tab, 103.8, 38.7, blue) == 0 and warnings_under(tab, 103.8, 42.0, blue) == 1
}

// The places here are in pixels of a laptop's picture.
test "in a crowded corner, the mug and the landings show, and letters tell what's whose" {
  set_time_limit(120s)
  tab = open_room(10)
  click_floor(tab, 22, 58)
  swing_with(tab, 32)
  aim(tab, 42, 70, 74)
  for y in 282..=326 by 4 {
    expect every x in 664..=696 by 4 { not is_inked(tab, F64(x), F64(y), red) }
  }

  for (middle, y) in [(744, 269), (717, 286)] {
    expect every x in middle - 8..=middle + 8 { is_inked(tab, F64(x), F64(y + 3), red) }
  }

  expect tab.texts(css(".cups :is(.letter, .kind)"))
    == ["A", "China cup", "B", "Teacup", "C", "Mug", "D", "Teacup"]
  expect slip_says(tab, 2) == ["spills", "hops again"] and slip_says(tab, 4) == ["hops"]

  // Both teacups have a badge, and so does each warning.
  (pink, cobalt) = (TestColor { r: 194, g: 53, b: 106 }, TestColor { r: 47, g: 102, b: 196 })
  for (x, y, ink) in [
    (470.0, 386.0, cobalt),
    (751.0, 385.0, cobalt),
    (598.0, 213.0, cobalt),
    (625.0, 343.0, pink),
  ] {
    expect is_inked(tab, x - 7.0, y, ink)
  }
}

test "a pair that will spill has red dots and one warning for the whole" {
  set_time_limit(120s)
  tab = open_room(12)
  aim(tab, 26, 60, 40)
  aim(tab, 54, 60, 40)
  expect player.color_at(tab, 40.0, 15.8) == TestColor { ..red, a: 255 }
  expect warnings_under(tab, 40.0, 15.8, red) == 1
}

test "How to play says what the number in a warning counts" {
  tab = open_cafe()
  tab.click("How to play")
  expect tab.has_text(css(".guide"), "all that the cup will spill in this thump")
}
