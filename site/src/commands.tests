import test_tabs { BrowserTab, role, wait }
import ./player {
  canvas, click_floor, fates, open_cafe, open_room, pull_by_mouse, status, swing_with, tally,
  wait_for_calm,
}
import ./rules/levels { oval_room }

with test_tabs

fn press_often(tab: BrowserTab, key: Str, times: Int) {
  for _ in 0..times { tab.press(key) }
}

test "a round can be played by keys alone" {
  set_time_limit(120s)
  tab = open_cafe()
  press_often(tab, "right", 10)
  press_often(tab, "w", 3)
  tab.press("s")
  expect tab.value("Force") == "29" and fates(tab) == ["on target"]
  press_often(tab, "space", 2)
  wait_for_calm()
  expect tally(tab) == ["1 of 1", "1 par 1", "0"]
  tab.press("r")
  expect tally(tab) == ["0 of 1", "0 par 1", "0"]
}

test "each arrow moves the mark its own way, and repeats while it's held" {
  set_time_limit(120s)
  tab = open_cafe()

  // Each of these is ten cells from the cup or the saucer, and the weight has to keep nine away.
  for (key, column, row) in [
    ("right", 54, 42), ("left", 96, 42), ("down", 64, 32), ("up", 64, 52),
  ] {
    click_floor(tab, column, row)
    tab.key_down(key)
    expect tab.is_enabled("Swing")
    tab.key_repeat(key)
    tab.key_up(key)
    expect tab.is_disabled("Swing")
  }
}

test "holding Space swings just once" {
  set_time_limit(120s)
  tab = open_cafe()
  tab.key_down("space")
  wait_for_calm()
  tab.key_repeat("space")
  wait(1s)
  expect tally(tab)[1] == "1 par 1"
}

test "Escape or starting over calls off a pull" {
  set_time_limit(120s)
  tab = open_cafe()
  pull_by_mouse(tab, 40, 42, 100.0)
  tab.press(each("escape", "r"))
  tab.pointer_up()
  wait(1s)
  expect tally(tab)[1] == "0 par 1" and tab.value("Force") == "27"
}

test "a focused control keeps its own keys, and the guide doesn't play the game" {
  tab = open_cafe()
  tab.press_in("Force", "right")
  expect tab.value("Force") == "28"
  tab.press_in(role(:button, "How to play"), "space")
  expect tab.is_visible(role(:dialog)) and tab.is_visible("Harder")
  tab.press("w")
  tab.press("escape")
  expect not tab.is_visible(role(:dialog))
    and tab.value("Force") == "28"
    and tab.is_enabled("Swing")
}

test "the hint finds the oval room's focus, and is only for the first thump" {
  set_time_limit(120s)
  tab = open_room(oval_room)
  tab.click("Hint")
  expect status(tab) == "The mark is set. Pull back from it, or choose a force and swing."
  tab.type("Force", "60")
  expect fates(tab) == ["on target", "on target"]
  swing_with(tab, 10)
  expect tab.is_disabled("Hint") and tab.is_enabled("Swing")
}

test "holding Space through a thump doesn't dismiss the card that ends the round" {
  set_time_limit(120s)
  tab = open_cafe()
  tab.type("Force", "39")
  tab.key_down("space")
  wait_for_calm()
  tab.key_repeat("space")
  tab.key_up("space")
  expect tab.is_visible("Tea is served!") and tally(tab) == ["1 of 1", "1 par 1", "0"]
}

// A swing here wins the round, so the card's button takes the focus while the key may be down.
fn screen_after(control: Str, key: Str, repeats: Int) -> Text {
  tab = open_cafe(browser: "with {repeats} repeats")
  tab.type("Force", "39")
  tab.focus(control)
  tab.key_down(key)
  wait_for_calm()
  for _ in 0..repeats { tab.key_repeat(key) }
  tab.key_up(key)
  wait(600ms)
  seen = tab.screen()
  tab.close()
  seen
}

test "on any control, holding Space or Enter does just what one press does" {
  set_time_limit(120s)
  key = each("space", "enter")
  control = each(
    canvas,
    "Force",
    "Swing",
    "Hint",
    "Start over",
    "Turn sound off",
    "How to play",
    "Room 2: Tea for Two, 0 stars",
  )
  expect screen_after(control, key, 1) == screen_after(control, key, 0)
}
