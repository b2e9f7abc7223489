import test_tabs { css, role, wait }
import ./player {
  canvas, choose_room, fates, laptop, open_cafe, open_room, point_at, stars_on_card, swing_with,
  tally, wait_for_calm,
}
import ./rules/helpers { freeing_a_saucer }
import ./rules/levels { mind_your_head, rush_hour }

with test_tabs

test "a swing of the right force serves the first cup" {
  set_time_limit(120s)
  tab = open_cafe()
  expect tally(tab) == ["0 of 1", "0 par 1", "0"] and not tab.is_visible("served")
  swing_with(tab, 39)
  expect tally(tab) == ["1 of 1", "1 par 1", "0"] and tab.is_visible("served")
  expect tab.is_disabled("Swing")
}

test "README.md's three steps win First Order, even if the mouse has strayed onto the floor" {
  set_time_limit(120s)
  tab = open_cafe()
  point_at(tab, 110, 20)
  tab.click("Hint")
  tab.type("Force", "39")
  expect fates(tab) == ["on target"]
  tab.click("Swing")
  wait_for_calm()
  expect tab.is_visible("Tea is served!") and stars_on_card(tab) == 3
}

test "spilled tea stays spilled until the round is started over" {
  set_time_limit(120s)
  tab = open_cafe()
  swing_with(tab, 50)
  expect tally(tab) == ["0 of 1", "1 par 1", "1"]
  swing_with(tab, 10)
  expect tally(tab) == ["0 of 1", "2 par 1", "1"]
  expect tab.is_visible(role(:img, "4 of 5 sips left")) and tab.count(css(".sips .gone")) == 1

  tab.click("Start over")
  expect tally(tab) == ["0 of 1", "0 par 1", "0"] and tab.count(css(".sips .gone")) == 0
}

// This looks for the keys and buttons itself, so it notices any that's added.
test "no key or button puts tea back, apart from Start over and the rooms" {
  set_time_limit(120s)
  tab = open_cafe()
  swing_with(tab, 50)
  tab.type("Force", "10")
  for command in commands.keys.filter(it => it.label != "Start over") {
    tab.press_in(canvas, command.keys)
    wait_for_calm()
    expect tally(tab)[2] == "1"
  }

  buttons = "main button:enabled:not(nav *)"
  labels = tab.texts(css("{buttons}:not(.icon)")) + ["Turn sound off", "How to play"]
  expect labels.has("Swing") and labels.size == tab.count(css(buttons))
  for label in labels.filter(it => it != "Start over") {
    tab.click(role(:button, label))
    tab.press("escape")
    wait_for_calm()
    expect tally(tab)[2] == "1"
  }
}

test "starting over calls off a swing, whether or not the weight has landed" {
  set_time_limit(120s)
  tab = open_cafe()
  tab.type("Force", "39")
  tab.click("Swing")
  wait(each(200ms, 1s))
  expect tab.is_disabled("Swing")
  tab.click("Start over")
  wait_for_calm()
  expect tally(tab) == ["0 of 1", "0 par 1", "0"] and tab.is_enabled("Swing")
}

test "the slip says what the thump would do to the cup" {
  tab = open_cafe()
  for (force, fate) in [("15", "stays"), ("27", "hops"), ("39", "on target"), ("50", "spills")] {
    tab.type("Force", force)
    expect fates(tab) == [fate]
  }
}

test "the slip doesn't count a cup that's left beside an empty saucer" {
  set_time_limit(120s)
  tab = open_room(rush_hour, screen: laptop, after: freeing_a_saucer)
  expect tally(tab) == ["0 of 4", "5 par 3", "1"]
}

test "sound stays off after a reload" {
  tab = open_cafe()
  tab.click("Turn sound off")
  tab.reload()
  expect tab.is_visible(role(:button, "Turn sound on"))
}

test "random play never breaks the page" {
  set_time_limit(120s)
  tab = open_cafe()
  if each(false, true) { choose_room(tab, mind_your_head) }
  tab.run_random_steps(40)
}
