import test_tabs { BrowserTab, open_blank_tab, wait }
import ./player {
  canvas, click_floor, open_cafe, pixel_of, point_at, status, swing_with, tally, wait_for_calm,
}

with test_tabs

// This pull has a force of 39, which serves the first cup.
fn pull_back(tab: BrowserTab) {
  point_at(tab, 40, 42)
  tab.pointer_down()
  point_at(tab, 40, 42, pulled: 72.0)
}

test "pulling back sets the force, and letting go swings at the place that was pressed" {
  set_time_limit(120s)
  tab = open_cafe()
  pull_back(tab)
  expect tab.value("Force") == "39"
  tab.pointer_up()
  point_at(tab, 110, 20)
  wait_for_calm()
  expect tally(tab) == ["1 of 1", "1 par 1", "0"]
}

test "going back to where a pull began calls it off" {
  set_time_limit(120s)
  tab = open_cafe()
  pull_back(tab)
  point_at(tab, 40, 42, pulled: 5.0)
  tab.pointer_up()
  wait(1s)
  expect tally(tab)[1] == "0 par 1" and tab.value("Force") == "27"
}

test "a click pins the mark, so the mouse can cross the floor to the controls" {
  set_time_limit(120s)
  tab = open_cafe()
  click_floor(tab, 50, 42)
  point_at(tab, 110, 20)
  swing_with(tab, 29)
  expect tally(tab) == ["1 of 1", "1 par 1", "0"]
}

test "a mouse that only passes over the floor leaves the mark where it was" {
  set_time_limit(120s)
  tab = open_cafe()
  point_at(tab, 110, 20)
  tab.hover("Swing")
  swing_with(tab, 39)
  expect tally(tab) == ["1 of 1", "1 par 1", "0"]
}

test "the page says why it won't swing at a cup or a wall" {
  set_time_limit(120s)
  tab = open_cafe()
  point_at(tab, 64, 6)
  expect status(tab) == "The weight needs open floor, clear of walls and pillars."
  point_at(tab, 62, 42)
  expect status(tab) == "Mind the china! Aim a little further off." and tab.is_disabled("Swing")
  tab.pointer_down()
  point_at(tab, 62, 42, pulled: 100.0)
  tab.pointer_up()
  wait(1s)
  expect tally(tab)[1] == "0 par 1"
}

test "a pull while the floor shakes hurries it along, and isn't a second thump" {
  set_time_limit(120s)
  tab = open_cafe()
  for _ in 0..2 {
    pull_back(tab)
    tab.pointer_up()
    wait(1s)
  }

  expect status(tab) == "Tea is served." and tally(tab) == ["1 of 1", "1 par 1", "0"]
}

fn pulled_by_finger() -> BrowserTab {
  tab = open_blank_tab()
  tab.add_touch_screen()
  tab.resize(390, 800)
  tab.visit("/")
  tab.set_frame_rate(5)
  start = pixel_of(tab, 40.0, 42.0)
  tab.finger_down(canvas, start.x, start.y)
  tab.finger_move(canvas, start.x, start.y + 72.0)
  tab
}

test "a second finger doesn't disturb a pull" {
  set_time_limit(120s)
  tab = pulled_by_finger()
  tab.finger_down(canvas, 300.0, 150.0, finger: 2)
  tab.finger_move(canvas, 340.0, 100.0, finger: 2)
  tab.finger_up(finger: 2)
  expect tab.value("Force") == "39" and tab.is_enabled("Swing")
  tab.finger_up()
  wait_for_calm()
  expect tally(tab) == ["1 of 1", "1 par 1", "0"]
}

test "a touch that the browser cancels doesn't swing" {
  set_time_limit(120s)
  tab = pulled_by_finger()
  tab.cancel_touch()
  wait(1s)
  expect tally(tab)[1] == "0 par 1" and tab.value("Force") == "27"
}
