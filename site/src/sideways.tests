// Screens that are wider than they're tall.
import test_tabs { BrowserTab, css, wait }
import ./player { canvas, choose_room, open_sized, tally }

with test_tabs

const sentence = css(".stage [role=status]")

fn is_whole(tab: BrowserTab, target: Str, width: Int, height: Int) -> Bool {
  box = tab.bounding_box(target)
  box.x >= 0.0
    and box.y > -0.5  // The browser scrolls by whole pixels.
    and box.x + box.width <= F64(width)
    and box.y + box.height <= F64(height)
}

fn expect_stage_in_view(tab: BrowserTab, width: Int, height: Int) {
  expect is_whole(tab, canvas, width, height) and is_whole(tab, sentence, width, height)
  expect tab.bounding_box(canvas).width >= 200.0 and not tab.overflows_horizontally(css("html"))
}

// This begins at the foot of the screen, in the slip's margin.
fn swipe_up(tab: BrowserTab, height: Int) {
  slip = css(".slip")
  tab.finger_down(slip, 10.0, F64(height) - 20.0 - tab.bounding_box(slip).y)
  tab.finger_move(slip, 10.0, F64(height) - 160.0 - tab.bounding_box(slip).y)
  tab.finger_up()
  wait(600ms)
}

test "on a small phone held sideways, the picture and its sentence fit, and scrolling doesn't swing" {
  set_time_limit(120s)
  (width, height) = each((568, 280), (568, 320), (592, 280), (620, 340), (640, 300), (667, 320))
  tab = open_sized(width, height, true)
  for room in [4, 14] {
    choose_room(tab, room)
    expect_stage_in_view(tab, width, height)
    if not is_whole(tab, "Start over", width, height) { swipe_up(tab, height) }
    expect is_whole(tab, "Start over", width, height) and tally(tab)[1] == "0 par 2"
    tab.tap("Start over")
    expect_stage_in_view(tab, width, height)
  }
}
