import test_tabs { BrowserTab, wait }
import ./player {
  fates, open_cafe, open_room, pull_by_mouse, status, swing_with, tally, wait_for_calm,
}
import ./rules/levels { oval_room }

with test_tabs

fn press_often(tab: BrowserTab, key: Str, times: Int) {
  for _ in 0..times { tab.press(key) }
}

test "a round can be played by keys alone" {
  set_time_limit(120s)
  tab = open_cafe()
  press_often(tab, "right", 10)
  press_often(tab, "w", 3)
  tab.press("s")
  expect tab.value("Force") == "29" and fates(tab) == ["on target"]
  press_often(tab, "space", 2)
  wait_for_calm()
  expect tally(tab) == ["1 of 1", "1 par 1", "0"]
  tab.press("r")
  expect tally(tab) == ["0 of 1", "0 par 1", "0"]
}

test "Escape or starting over calls off a pull" {
  set_time_limit(120s)
  tab = open_cafe()
  pull_by_mouse(tab, 40, 42, 100.0)
  tab.press(each("escape", "r"))
  tab.pointer_up()
  wait(1s)
  expect tally(tab)[1] == "0 par 1" and tab.value("Force") == "27"
}

test "the hint finds the oval room's focus, and is only for the first thump" {
  set_time_limit(120s)
  tab = open_room(oval_room)
  tab.click("Hint")
  expect status(tab) == "The mark is set. Pull back from it, or choose a force and swing."
  tab.type("Force", "60")
  expect fates(tab) == ["on target", "on target"]
  swing_with(tab, 10)
  expect tab.is_disabled("Hint") and tab.is_enabled("Swing")
}
