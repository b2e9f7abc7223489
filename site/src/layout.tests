// What fits where, on screens of every size.
import test_tabs { BoundingBox, BrowserTab, css, role, wait }
import ./player {
  Screen, canvas, choose_room, click_floor, fits, is_scrolled, open_cafe, open_room, room_name,
  sentence, serve_last_room, status, swing_with, tally, window_of,
}
import ./rules/level { Thump }
import ./rules/levels { cross_purposes, far_table, first_order, last_orders, rush_hour }

with test_tabs

// The picture and the controls

test "on a phone, the picture and the Swing button are in view together" {
  (width, height) = each((360, 740), (844, 390))
  tab = open_room(each(rush_hour, last_orders))
  tab.resize(width, height)
  expect not tab.overflows_horizontally(css("html"))
  for target in [canvas, role(:button, "Swing")] {
    expect fits(tab, target, window_of(width, height))
  }
}

test "on a phone held sideways, the sentence and the controls are in view without scrolling" {
  set_time_limit(120s)
  tab = open_room(far_table, screen: Screen(800, 380, is_touch: each(false, true)))
  expect status(tab).ends_with("Then set the gap, and swing.")
  for (width, height) in [(800, 380), (700, 360), (740, 360), (844, 390), (932, 430)] {
    tab.resize(width, height)
    expect not tab.overflows_horizontally(css("html"))
    for part in [".masthead", "canvas", ".stage [role=status]", ".controls"] {
      expect fits(tab, css(part), window_of(width, height)) and not is_scrolled(tab)
    }
  }
}

test "on a screen 360 wide, every room can be chosen, and the page doesn't scroll sideways" {
  set_time_limit(120s)
  tab = open_cafe()
  tab.resize(360, 740)
  expect tab.bounding_boxes(css("nav button")).count(box => box.width >= 40.0) == 14
  for puzzle in levels.all {
    choose_room(tab, puzzle)
    expect room_name(tab) == puzzle.name and not tab.overflows_horizontally(css("html"))
  }
}

test "at 1366 by 768, all of Last Orders' controls are in view, and a mouse has no need to scroll" {
  set_time_limit(120s)
  is_touch = each(false, true)
  tab = open_room(last_orders, screen: Screen(1366, 768, is_touch: is_touch))
  expect fits(tab, css(".controls"), window_of(1366, 768)) and not is_scrolled(tab)
  expect is_touch or fits(tab, css("main"), window_of(1366, 768))
}

// The browser scrolls by whole pixels, so it may cut just under half of one off the top.
fn scrolled_window(width: Int, height: Int) -> BoundingBox {
  BoundingBox { ..window_of(width, height), y: -0.49, height: F64(height) + 0.49 }
}

fn expect_stage_in_view(tab: BrowserTab, width: Int, height: Int) {
  window = scrolled_window(width, height)
  expect fits(tab, canvas, window) and fits(tab, sentence, window)
  expect tab.bounding_box(canvas).width >= 200.0 and not tab.overflows_horizontally(css("html"))
}

// This begins at the foot of the screen, in the slip's margin.
fn swipe_up(tab: BrowserTab, height: Int) {
  slip = css(".slip")
  tab.finger_down(slip, 10.0, F64(height) - 20.0 - tab.bounding_box(slip).y)
  tab.finger_move(slip, 10.0, F64(height) - 160.0 - tab.bounding_box(slip).y)
  tab.finger_up()
  wait(600ms)
}

test "on a small phone held sideways, the picture and its sentence fit, and scrolling doesn't swing" {
  set_time_limit(120s)
  (width, height) = each((568, 280), (568, 320), (592, 280), (620, 340), (640, 300), (667, 320))
  tab = open_cafe(screen: Screen(width, height, is_touch: true))
  window = scrolled_window(width, height)
  for room in [cross_purposes, last_orders] {
    choose_room(tab, room)
    expect_stage_in_view(tab, width, height)
    if not fits(tab, "Start over", window) { swipe_up(tab, height) }
    expect fits(tab, "Start over", window) and tally(tab)[1] == "0 par 2"
    tab.tap("Start over")
    expect_stage_in_view(tab, width, height)
  }
}

// These are on both sides of each size at which the layout changes, with some in between.
const widths = [568, 600, 620, 621, 660, 699, 700, 760, 840, 932, 1100, 1400, 2560]
const heights = [280, 300, 320, 340, 360, 390, 419, 420, 451, 480, 520, 567, 568, 619, 700, 1080]

test "on any sideways screen, the longest sentences fit, and the slip can be swiped" {
  set_time_limit(120s)
  tab = open_room(last_orders, screen: Screen(1400, 1080, is_touch: each(true, false)))
  if each(true, false) {
    click_floor(tab, 70, 56)
    expect status(tab).starts_with("The right weight can't land there. The ")
  }

  for width in widths {
    for height in heights.filter(it => it < width) {
      tab.resize(width, height)
      expect_stage_in_view(tab, width, height)
      slip = tab.bounding_box(css(".slip"))
      expect slip.y < F64(height) and not slip.overlaps(tab.bounding_box(canvas))
    }
  }
}

test "however far the page was scrolled, a new round brings back the picture and its sentence" {
  set_time_limit(120s)
  (width, height) = each((568, 280), (699, 340), (1400, 280), (900, 460), (620, 568))
  tab = open_room(last_orders, screen: Screen(width, height, is_touch: true))
  for distance in [30.0, 90.0, 180.0, 260.0, 900.0] {
    tab.scroll_by(sentence, 0.0, distance)
    wait(600ms)
    expect tab.bounding_box(css("main")).y < 0.0
    tab.press("r")
    expect_stage_in_view(tab, width, height)
  }
}

// The card that ends a round

test "on the smallest screen, the card that ends a round doesn't scroll the picture away" {
  set_time_limit(120s)
  tab = open_cafe(screen: Screen(568, 280, is_touch: true))
  swing_with(tab, each(39, 100))
  expect_stage_in_view(tab, 568, 280)
  expect fits(tab, css(".verdict"), scrolled_window(568, 280))
}

test "on a small phone held sideways, the last card's buttons aren't cut off" {
  set_time_limit(120s)
  tab = open_cafe()
  tab.resize(640, 360)
  serve_last_room(tab)
  expect fits(tab, role(:button, "Next room"), tab.bounding_box(css(".stage")))
}

test "in a window of any size, no part of a card is cut off" {
  set_time_limit(120s)
  tab = open_cafe()
  if each(true, false) { serve_last_room(tab) } else { swing_with(tab, 100) }
  parts = css(".verdict, .verdict *")
  for height in [320, 480, 800] {
    for width in 320..=1120 by 32 {
      tab.resize(width, height)
      expect tab.bounding_boxes(parts).size > 4
      expect fits(tab, parts, tab.bounding_box(css(".stage")))
    }
  }
}

test "the title, the slip and the card change places at just the sizes that they should" {
  set_time_limit(120s)
  (width, height, has_title, is_sideways) = each(
    (699, 419, false, true),
    (568, 320, false, true),
    (700, 419, true, true),
    (699, 420, true, true),
    (567, 320, true, false),
    (360, 740, true, false),
  )
  tab = open_room(first_order, screen: Screen(width, height, is_touch: true), after: [
    Thump(40, 42, 39),
  ])
  (picture, words) = (tab.bounding_box(canvas), tab.bounding_box(sentence))
  (slip, card) = (tab.bounding_box(css(".slip")), tab.bounding_box(css(".verdict")))
  expect (slip.x >= picture.x + picture.width) == is_sideways
  expect if is_sideways { card.overlaps(picture) } else { card.y >= words.y + words.height }

  // A hidden title is clipped away, and has given up its place to the rooms.
  expect tab.bounding_box(css("h1")).overlaps(tab.bounding_box(css("nav"))) != has_title
}

// How to play

const title = role(:heading, "How to play")
const back = role(:button, "Back to the café")

// The guide scrolls, so what's in the window may still be hidden beyond the guide's edge.
fn guide_shows(tab: BrowserTab, target: Str, window: BoundingBox) -> Bool {
  wait(400ms)
  fits(tab, target, window) and fits(tab, target, tab.bounding_box(css(".guide")))
}

test "on a short screen, the guide opens at its title, and its button can be reached" {
  set_time_limit(120s)
  (width, height) = each((800, 380), (640, 360))
  tab = open_cafe()
  tab.resize(width, height)
  tab.click("How to play")
  expect guide_shows(tab, title, window_of(width, height))
    and not guide_shows(tab, back, window_of(width, height))

  is_by_keys = each(true, false)
  if is_by_keys { tab.press("tab") } else { tab.scroll_by(css(".guide"), 0.0, 2000.0) }
  expect guide_shows(tab, back, window_of(width, height))
  if is_by_keys { tab.press("enter") } else { tab.click(back) }
  expect not tab.is_visible(role(:dialog))
}

test "in a window of any size, the guide opens at its title, wherever it was last left" {
  set_time_limit(120s)
  tab = open_cafe()
  width = each(280, 390, 640, 1280)
  for height in [160, 240, 320, 480, 640, 900] {
    tab.resize(width, height)
    tab.press_in(role(:button, "How to play"), "enter")
    expect guide_shows(tab, title, window_of(width, height))
    tab.press_in(back, "enter")
  }
}
