// What the floor and the slip warn of while the player aims.
import test_tabs { BrowserTab, TestColor, css, wait }
import ./colors { china_badge, difference, echo_blue, spill_red, teacup_badge }
import ./player {
  Screen, aim_thump, canvas, click_floor, color_at, fits, laptop, open_cafe, open_room, pixel_of,
  status, swing_with, tally,
}
import ./rules/level { Thump }
import ./rules/levels {
  cross_purposes, first_order, kitchen_door, mind_your_head, oval_room, rush_hour, tea_for_two,
}
import ./rules/vector { Vector }

with test_tabs

// The writing is measured in thirds of a pixel on this one.
const sharp_phone = Screen { width: 390, height: 800, pixel_ratio: 3.0 }

// The picture has caught up with an aim after this long.
const repaint = 400ms

fn slip_says(tab: BrowserTab, row: Int) -> List<Text> {
  tab.texts(css(".cups li:nth-child({row}) .fate"))
}

// Thin strokes blend with their dark edge, so a color that's near the ink's counts too.
fn is_inked(tab: BrowserTab, x: F64, y: F64, ink: TestColor) -> Bool {
  difference(tab.color_at(canvas, x, y), ink) < 40
}

// Follows a line of writing to the left or the right, until there's a gap too wide for a space.
fn end_of_writing(tab: BrowserTab, start: Vector, step: F64, ink: TestColor) -> F64 {
  width = tab.bounding_box(canvas).width
  var x = start.x, end = start.x
  while 0.0 <= x < width - 1.0 and (x - end).abs() < 30.0 {
    if is_inked(tab, x, start.y, ink) { end = x }
    x += step
  }

  end
}

// A test can't read words off a canvas, so this goes by the length of the writing under a landing.
// On a laptop, each of the two warnings takes about 110 pixels.
fn warnings_under(tab: BrowserTab, column: F64, row: F64, ink: TestColor, drop: F64 = 24.0) -> Int {
  wait(repaint)
  start = pixel_of(tab, column, row) + Vector(0.0, drop)
  length = end_of_writing(tab, start, 1.0, ink) - end_of_writing(tab, start, -1.0, ink)
  (length / 110.0).round().to_int_clamped()
}

test "a cup that will spill on its saucer and be tossed off again has both warnings" {
  set_time_limit(120s)
  tab = open_room(oval_room, screen: laptop)
  aim_thump(tab, Thump(40, 43, 52))
  expect warnings_under(tab, 90.0, 54.0, spill_red) == 2
  expect slip_says(tab, 1) == ["spills", "hops again"] and slip_says(tab, 2) == ["stays"]
  expect color_at(tab, 90.0, 54.0) == spill_red
  swing_with(tab, 52)
  expect tally(tab) == ["0 of 2", "1 par 1", "1"]
}

test "a cup that will spill the rest of its tea on later hops has both warnings" {
  set_time_limit(120s)
  tab = open_room(oval_room, screen: laptop)
  aim_thump(tab, Thump(35, 54, 87))
  expect slip_says(tab, 1) == ["spills", "hops again"] and slip_says(tab, 2) == ["on target"]

  // They've moved down, off the mug and its landing, and a line leads back to the teacup's.
  expect warnings_under(tab, 110.8, 39.5, spill_red) == 2
  on_line = pixel_of(tab, 111.2, 35.5) + Vector(0.0, 20.0)
  expect is_inked(tab, on_line.x, on_line.y, spill_red)
  swing_with(tab, 87)
  expect tally(tab)[2] == "5" and status(tab) == "A cup has run dry."
}

test "a cup that will only spill on a later hop is warned of that spill" {
  set_time_limit(120s)
  tab = open_room(rush_hour, screen: laptop)
  aim_thump(tab, Thump(22, 58, 32))
  expect slip_says(tab, 1) == ["spills", "hops again"] and slip_says(tab, 2) == ["hops"]
  expect slip_says(tab, 3) == ["stays"] and slip_says(tab, 4) == ["stays"]

  // The cup's letter is under this landing, so the warnings are over it.
  expect warnings_under(tab, 43.2, 7.6, spill_red, drop: -19.0) == 2
  expect color_at(tab, 43.2, 7.6) == spill_red
  swing_with(tab, 32)
  expect tally(tab)[2] == "3"
  aim_thump(tab, Thump(42, 70, 74))
  expect slip_says(tab, 1) == ["spills", "hops again"]
  expect slip_says(tab, 2) == ["spills", "hops again"]
}

test "a cup that will only spill has only that warning" {
  set_time_limit(120s)
  tab = open_room(first_order, screen: laptop)
  aim_thump(tab, Thump(40, 42, 39))
  expect warnings_under(tab, 86.0, 42.0, spill_red) == 0
  aim_thump(tab, Thump(40, 42, 45))
  expect warnings_under(tab, 86.0, 42.0, spill_red) == 1 and slip_says(tab, 1) == ["spills"]
  swing_with(tab, 45)
  expect tally(tab) == ["1 of 1", "1 par 1", "1"] and status(tab) == "Tea is served."
}

test "a served cup's warnings take the place of \"served\"" {
  set_time_limit(120s)
  tab = open_room(cross_purposes, screen: laptop)
  click_floor(tab, 96, 56)
  swing_with(tab, 17)
  expect slip_says(tab, 2) == ["served"]
  aim_thump(tab, Thump(74, 56, 40))
  expect slip_says(tab, 2) == ["spills", "hops again"]
    and warnings_under(tab, 34.4, 56.0, spill_red) == 2
  aim_thump(tab, Thump(74, 56, 45))
  expect slip_says(tab, 2) == ["spills"] and warnings_under(tab, 29.3, 56.0, spill_red) == 1
}

test "each cup has its own warnings on the floor" {
  set_time_limit(120s)
  tab = open_room(rush_hour, screen: laptop)
  aim_thump(tab, Thump(66, 42, 70))
  expect warnings_under(tab, 30.1, 37.6, echo_blue) == 1
    and warnings_under(tab, 18.7, 55.0, spill_red) == 2
}

test "each cup has its own warnings on a phone's slip" {
  set_time_limit(120s)
  tab = open_room(rush_hour, screen: sharp_phone)
  aim_thump(tab, Thump(66, 42, 70))
  expect slip_says(tab, 1) == ["hops again"] and slip_says(tab, 2) == ["spills", "hops again"]
  expect slip_says(tab, 3) == ["hops"] and slip_says(tab, 4) == ["hops"]
  expect tab.bounding_boxes(css(".cups li:nth-child(2) .sips span")).size == 5
  expect not tab.overflows_horizontally(css("html"))
}

test "both warnings fit between the longest name and its sips, and the row doesn't grow" {
  set_time_limit(120s)
  tab = open_room(kitchen_door, screen: each(laptop, sharp_phone, Screen(320, 640)))
  aim_thump(tab, Thump(44, 41, 10))
  first = ".cups li:first-child"
  calm_height = tab.bounding_box(css(first)).height
  aim_thump(tab, Thump(44, 41, 100))
  expect slip_says(tab, 1) == ["spills", "hops again"]

  row = tab.bounding_box(css(first))
  expect row.height == calm_height and not tab.overflows_horizontally(css("html"))
  contents = css("{first} :is(.kind, .fate, .sips)")
  expect fits(tab, contents, row)
  parts = tab.bounding_boxes(contents)
  for index, part in parts { expect not parts[..index].any(other => other.overlaps(part)) }
}

// The height of the ink just below a landing's dot, which is a little less than the type's size.
fn writing_height(tab: BrowserTab, column: F64, row: F64, ink: TestColor) -> F64 {
  wait(repaint)
  corner = pixel_of(tab, column, row) + Vector(-40.0, 5.0)
  across = List.filled_by(80, x => corner.x + F64(x))
  thirds = List.filled_by(54, y => corner.y + F64(y) / 3.0)
  F64(thirds.count(y => across.any(x => is_inked(tab, x, y, ink)))) / 3.0
}

test "on a phone, the floor's warnings are at least 11 pixels tall" {
  set_time_limit(120s)
  tab = open_room(rush_hour, screen: sharp_phone)
  aim_thump(tab, Thump(66, 42, 70))
  expect writing_height(tab, 18.7, 55.0, spill_red) >= 11.0
}

test "the longest warning is wholly in the picture beside either wall" {
  set_time_limit(120s)
  (screen, size, depth) = each((laptop, 17.0, 24.0), (sharp_phone, 12.0, 13.0))
  (room, column, force, landing) =
    each((first_order, 40, 100, (114.0, 42.0)), (rush_hour, 66, 70, (18.7, 55.0)))
  tab = open_room(room, screen: screen)
  aim_thump(tab, Thump(column, 42, force))
  wait(repaint)
  start = pixel_of(tab, landing.0, landing.1) + Vector(0.0, depth)
  (left, right) =
    (end_of_writing(tab, start, -1.0, spill_red), end_of_writing(tab, start, 1.0, spill_red))

  // The three dots lie below this line, and are as wide as the type's size.
  expect left >= 2.0 and right + size <= tab.bounding_box(canvas).width
  expect right - left > 10.0 * size
}

test "a warning that would cover another goes on the next line" {
  set_time_limit(120s)
  tab = open_room(tea_for_two, screen: laptop)
  aim_thump(tab, Thump(16, 35, 85))
  expect warnings_under(tab, 88.9, 37.4, spill_red) == 2
  expect warnings_under(tab, 103.8, 38.7, echo_blue) == 0
    and warnings_under(tab, 103.8, 42.0, echo_blue) == 1
}

// The places here are in pixels of a laptop's picture.
test "in a crowded corner, the mug and the landings show, and letters tell what's whose" {
  set_time_limit(120s)
  tab = open_room(rush_hour, screen: laptop)
  click_floor(tab, 22, 58)
  swing_with(tab, 32)
  aim_thump(tab, Thump(42, 70, 74))
  wait(repaint)
  for y in 282..=326 by 4 {
    expect every x in 664..=696 by 4 { not is_inked(tab, F64(x), F64(y), spill_red) }
  }

  for (middle, y) in [(744, 269), (717, 286)] {
    expect every x in middle - 8..=middle + 8 { is_inked(tab, F64(x), F64(y + 3), spill_red) }
  }

  expect tab.texts(css(".cups :is(.letter, .kind)"))
    == ["A", "China cup", "B", "Teacup", "C", "Mug", "D", "Teacup"]
  expect slip_says(tab, 2) == ["spills", "hops again"] and slip_says(tab, 4) == ["hops"]

  // Both teacups have a badge, and so does each warning.
  for (x, y, ink) in [
    (470.0, 386.0, teacup_badge),
    (751.0, 385.0, teacup_badge),
    (598.0, 213.0, teacup_badge),
    (625.0, 343.0, china_badge),
  ] {
    expect is_inked(tab, x - 7.0, y, ink)
  }
}

test "a pair that will spill has red dots and one warning for the whole" {
  set_time_limit(120s)
  tab = open_room(mind_your_head, screen: laptop)
  aim_thump(tab, Thump(26, 60, 40))
  aim_thump(tab, Thump(54, 60, 40))
  expect color_at(tab, 40.0, 15.8) == spill_red
  expect warnings_under(tab, 40.0, 15.8, spill_red) == 1
}

test "How to play says what the number in a warning counts" {
  tab = open_cafe()
  tab.click("How to play")
  expect tab.has_text(css(".guide"), "all that the cup will spill in this thump")
}
