// A key that's held down, and repeats.
import test_tabs { wait }
import ./player {
  canvas, click_floor, is_aimed_at, open_cafe, open_room, tab_to, tally, toward_left, toward_right,
  wait_for_calm,
}
import ./rules/helpers { harmless_pair, unseating }
import ./rules/level { Thump }
import ./rules/levels { first_order, heave_together, rush_hour }

with test_tabs

test "each arrow moves the mark its own way, and repeats while it's held" {
  set_time_limit(120s)
  tab = open_cafe()

  // Each of these is ten cells from the cup or the saucer, and the weight has to keep nine away.
  for (key, column, row) in [
    ("right", 54, 42), ("left", 96, 42), ("down", 64, 32), ("up", 64, 52),
  ] {
    click_floor(tab, column, row)
    tab.key_down(key)
    expect tab.is_enabled("Swing")
    tab.key_repeat(key)
    tab.key_up(key)
    expect tab.is_disabled("Swing")
  }
}

test "holding Space swings just once" {
  set_time_limit(120s)
  tab = open_cafe()
  tab.key_down("space")
  wait_for_calm()
  tab.key_repeat("space")
  wait(1s)
  expect tally(tab)[1] == "1 par 1"
}

test "holding Space through a thump doesn't dismiss the card that ends the round" {
  set_time_limit(120s)
  tab = open_cafe()
  tab.type("Force", "39")
  tab.key_down("space")
  wait_for_calm()
  tab.key_repeat("space")
  tab.key_up("space")
  expect tab.is_visible("Tea is served!") and tally(tab) == ["1 of 1", "1 par 1", "0"]
}

// A swing here wins the round, so the card's button takes the focus while the key may be down.
fn screen_after(control: Str, key: Str, repeats: Int) -> Text {
  tab = open_cafe(browser: "with {repeats} repeats")
  tab.type("Force", "39")
  tab.focus(control)
  tab.key_down(key)
  wait_for_calm()
  for _ in 0..repeats { tab.key_repeat(key) }
  tab.key_up(key)
  wait(600ms)
  seen = tab.screen()
  tab.close()
  seen
}

test "on any control, holding Space or Enter does just what one press does" {
  set_time_limit(120s)
  key = each("space", "enter")
  control = each(
    canvas,
    "Force",
    "Swing",
    "Hint",
    "Start over",
    "Turn sound off",
    "How to play",
    "Room 2: Tea for Two, 0 stars",
  )
  expect screen_after(control, key, 1) == screen_after(control, key, 0)
}

test "each press of U goes back one thump, however long it's held, as far as the first" {
  set_time_limit(120s)
  tab = open_room(rush_hour, after: unseating)
  tab.key_down("u")
  for _ in 0..10 {
    wait(200ms)
    tab.key_repeat("u")
  }

  tab.key_up("u")
  expect tally(tab)[1] == "2 par 3"
  tab.press("u")
  expect tally(tab) == ["1 of 4", "1 par 3", "0"] and is_aimed_at(tab, 103.0, 34.0, 36)
  for _ in 0..2 {
    tab.press("u")
    expect tally(tab) == ["0 of 4", "0 par 3", "0"] and is_aimed_at(tab, 20.0, 46.0, 32)
  }
}

test "holding Space or Enter on Take back takes back one thump, and swings none" {
  set_time_limit(120s)
  tab = open_room(first_order, after: [Thump(40, 42, 10), Thump(40, 42, 11)])
  key = each("space", "enter")
  tab.focus("Take back")
  tab.key_down(key)
  tab.key_repeat(key)
  tab.key_up(key)
  wait_for_calm()
  expect tally(tab)[1] == "1 par 1" and tab.value("Force") == "11"
}

test "by either key, held or not, a press of Take back or a gap's button does just its job, once" {
  set_time_limit(120s)
  (button, gap, gap_step, thump_step) =
    each(("Take back", 0, 0, -1), (toward_left, -57, -1, 0), (toward_right, 57, 1, 0))
  tab = open_room(heave_together, after: [harmless_pair; 3])
  tab.type("Gap", "{gap}")
  tab_to(tab, button)
  for index, key in ["enter", "space", "space", "enter", "space", "enter"] {
    tab.key_down(key)
    for _ in 0..(index + 1) % 3 { tab.key_repeat(key) }
    tab.key_up(key)
    wait(600ms)

    // Each button has three steps left in it.
    steps = min(index + 1, 3)
    expect tally(tab)[1] == "{3 + thump_step * steps} par 1"
    expect tab.value("Gap") == "{gap + gap_step * steps}" and tab.is_focused(button)
  }
}
