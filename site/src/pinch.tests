// More than one finger at a time.
import test_tabs { BrowserTab, css, wait }
import ./player { canvas, choose_room, open_sized, pair_shown, pixel_of, tally, wait_for_calm }
import ./rules/vector { Vector }

with test_tabs

fn open_phone() -> BrowserTab { open_sized(360, 740, true) }

fn put(tab: BrowserTab, finger: Int, at: Vector) {
  tab.finger_down(canvas, at.x, at.y, finger: finger)
}

fn slide(tab: BrowserTab, finger: Int, to: Vector) {
  tab.finger_move(canvas, to.x, to.y, finger: finger)
}

fn expect_no_swing(tab: BrowserTab) {
  wait(600ms)
  expect tally(tab) == ["0 of 1", "0 par 1", "0"] and tab.value("Force") == "27"
}

// This pull has a force of 39, which serves the first cup.
fn pull_back(tab: BrowserTab) {
  start = pixel_of(tab, 40.0, 42.0)
  put(tab, 1, start)
  slide(tab, 1, start + Vector(0.0, 72.0))
}

fn expect_win_on_letting_go(tab: BrowserTab) {
  tab.finger_up()
  wait_for_calm()
  expect tally(tab) == ["1 of 1", "1 par 1", "0"] and tab.count(css(".verdict .met")) == 3
}

test "a pinch doesn't swing, nor does the finger that it leaves behind, but the next pull does" {
  set_time_limit(120s)
  tab = open_phone()
  left = pixel_of(tab, 52.0, 42.0)
  ends = [left - Vector(90.0, 0.0), left + Vector(130.0, 0.0)]
  (first, last) = each((1, 2), (2, 1))
  for is_dragged_on in [false, true] {
    put(tab, 1, left)
    put(tab, 2, left + Vector(40.0, 0.0))
    for index, end in ends { slide(tab, index + 1, end) }
    tab.finger_up(finger: first)
    if is_dragged_on { slide(tab, last, ends[last - 1] - Vector(0.0, 100.0)) }
    tab.finger_up(finger: last)
    expect_no_swing(tab)
  }

  pull_back(tab)
  expect_win_on_letting_go(tab)
}

test "with two weights, a second finger calls off the pull, and doesn't choose the other weight" {
  set_time_limit(120s)
  tab = open_phone()
  choose_room(tab, 12)
  start = pixel_of(tab, 28.0, 40.0)
  put(tab, 1, start)
  slide(tab, 1, start + Vector(0.0, 50.0))
  expect tab.value("Force") == "28"
  put(tab, 2, pixel_of(tab, 54.0, 40.0))
  for finger in [1, 2] { tab.finger_up(finger: finger) }
  wait(600ms)
  expect pair_shown(tab) == ["left 25 at (28, 40)", "right 20 at (56, 58)", "together"]
  expect tab.attribute(player.weight_button(:left), "aria-pressed") == "true"
  expect tally(tab)[1] == "0 par 1"
}
