// Screens that are wider than they're tall.
import test_tabs { BrowserTab, css, wait }
import ./player {
  Screen, canvas, choose_room, click_floor, open_cafe, open_room, sentence, status, swing_with,
  tally,
}
import ./rules/levels { cross_purposes, last_orders }

with test_tabs

fn is_whole(tab: BrowserTab, target: Str, width: Int, height: Int) -> Bool {
  box = tab.bounding_box(target)
  box.x >= 0.0
    and box.y > -0.5  // The browser scrolls by whole pixels.
    and box.x + box.width <= F64(width)
    and box.y + box.height <= F64(height)
}

fn expect_stage_in_view(tab: BrowserTab, width: Int, height: Int) {
  expect is_whole(tab, canvas, width, height) and is_whole(tab, sentence, width, height)
  expect tab.bounding_box(canvas).width >= 200.0 and not tab.overflows_horizontally(css("html"))
}

// This begins at the foot of the screen, in the slip's margin.
fn swipe_up(tab: BrowserTab, height: Int) {
  slip = css(".slip")
  tab.finger_down(slip, 10.0, F64(height) - 20.0 - tab.bounding_box(slip).y)
  tab.finger_move(slip, 10.0, F64(height) - 160.0 - tab.bounding_box(slip).y)
  tab.finger_up()
  wait(600ms)
}

test "on a small phone held sideways, the picture and its sentence fit, and scrolling doesn't swing" {
  set_time_limit(120s)
  (width, height) = each((568, 280), (568, 320), (592, 280), (620, 340), (640, 300), (667, 320))
  tab = open_cafe(screen: Screen(width, height, is_touch: true))
  for room in [cross_purposes, last_orders] {
    choose_room(tab, room)
    expect_stage_in_view(tab, width, height)
    if not is_whole(tab, "Start over", width, height) { swipe_up(tab, height) }
    expect is_whole(tab, "Start over", width, height) and tally(tab)[1] == "0 par 2"
    tab.tap("Start over")
    expect_stage_in_view(tab, width, height)
  }
}

// These are on both sides of each size at which the layout changes, with some in between.
const widths = [568, 600, 620, 621, 660, 699, 700, 760, 840, 932, 1100, 1400, 2560]
const heights = [280, 300, 320, 340, 360, 390, 419, 420, 451, 480, 520, 567, 568, 619, 700, 1080]

test "on any sideways screen, the longest sentences fit, and the slip can be swiped" {
  set_time_limit(120s)
  tab = open_room(last_orders, screen: Screen(1400, 1080, is_touch: each(true, false)))
  if each(true, false) {
    click_floor(tab, 70, 56)
    expect status(tab).starts_with("The right weight can't land there. The ")
  }

  for width in widths {
    for height in heights.filter(it => it < width) {
      tab.resize(width, height)
      expect_stage_in_view(tab, width, height)
      slip = tab.bounding_box(css(".slip"))
      expect slip.y < F64(height) and not slip.overlaps(tab.bounding_box(canvas))
    }
  }
}

test "however far the page was scrolled, a new round brings back the picture and its sentence" {
  set_time_limit(120s)
  (width, height) = each((568, 280), (699, 340), (1400, 280), (900, 460), (620, 568))
  tab = open_room(last_orders, screen: Screen(width, height, is_touch: true))
  for distance in [30.0, 90.0, 180.0, 260.0, 900.0] {
    tab.scroll_by(sentence, 0.0, distance)
    wait(600ms)
    expect tab.bounding_box(css("main")).y < 0.0
    tab.press("r")
    expect_stage_in_view(tab, width, height)
  }
}

test "on the smallest screen, the card that ends a round doesn't scroll the picture away" {
  set_time_limit(120s)
  tab = open_cafe(screen: Screen(568, 280, is_touch: true))
  swing_with(tab, each(39, 100))
  expect_stage_in_view(tab, 568, 280)
  expect is_whole(tab, css(".verdict"), 568, 280)
}
