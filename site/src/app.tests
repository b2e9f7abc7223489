import test_tabs { css, role, wait }
import ./player {
  Screen, canvas, choose_room, fates, is_on_screen, open_cafe, open_room, room_name, status,
  swing_with, tally, wait_for_calm,
}
import ./rules/levels { far_table, last_orders, mind_your_head, rush_hour }

with test_tabs

test "a swing of the right force serves the first cup" {
  set_time_limit(120s)
  tab = open_cafe()
  expect tally(tab) == ["0 of 1", "0 par 1", "0"] and not tab.is_visible("served")
  swing_with(tab, 39)
  expect tally(tab) == ["1 of 1", "1 par 1", "0"] and tab.is_visible("served")
  expect tab.is_disabled("Swing")
}

test "spilled tea stays spilled until the round is started over" {
  set_time_limit(120s)
  tab = open_cafe()
  swing_with(tab, 50)
  expect tally(tab) == ["0 of 1", "1 par 1", "1"]
  swing_with(tab, 10)
  expect tally(tab) == ["0 of 1", "2 par 1", "1"]
  expect tab.is_visible(role(:img, "4 of 5 sips left")) and tab.count(css(".sips .gone")) == 1

  tab.click("Start over")
  expect tally(tab) == ["0 of 1", "0 par 1", "0"] and tab.count(css(".sips .gone")) == 0
}

// This looks for the keys and buttons itself, so it notices any that's added.
test "no key or button puts tea back, apart from Start over and the rooms" {
  set_time_limit(120s)
  tab = open_cafe()
  swing_with(tab, 50)
  tab.type("Force", "10")
  for command in commands.keys.filter(it => it.label != "Start over") {
    tab.press_in(canvas, command.keys)
    wait_for_calm()
    expect tally(tab)[2] == "1"
  }

  buttons = "main button:enabled:not(nav *)"
  labels = tab.texts(css("{buttons}:not(.icon)")) + ["Turn sound off", "How to play"]
  expect labels.has("Swing") and labels.size == tab.count(css(buttons))
  for label in labels.filter(it => it != "Start over") {
    tab.click(role(:button, label))
    tab.press("escape")
    wait_for_calm()
    expect tally(tab)[2] == "1"
  }
}

test "starting over calls off a swing, whether or not the weight has landed" {
  set_time_limit(120s)
  tab = open_cafe()
  tab.type("Force", "39")
  tab.click("Swing")
  wait(each(200ms, 1s))
  expect tab.is_disabled("Swing")
  tab.click("Start over")
  wait_for_calm()
  expect tally(tab) == ["0 of 1", "0 par 1", "0"] and tab.is_enabled("Swing")
}

test "the slip says what the thump would do to the cup" {
  tab = open_cafe()
  for (force, fate) in [("15", "stays"), ("27", "hops"), ("39", "on target"), ("50", "spills")] {
    tab.type("Force", force)
    expect fates(tab) == [fate]
  }
}

test "sound stays off after a reload" {
  tab = open_cafe()
  tab.click("Turn sound off")
  tab.reload()
  expect tab.is_visible(role(:button, "Turn sound on"))
}

test "on a phone, the picture and the Swing button are in view together" {
  (width, height) = each((360, 740), (844, 390))
  tab = open_room(each(rush_hour, last_orders))
  tab.resize(width, height)
  expect not tab.overflows_horizontally(css("html"))
  for target in [canvas, role(:button, "Swing")] {
    box = tab.bounding_box(target)
    expect box.y >= 0.0 and box.y + box.height <= F64(height)
  }
}

test "on a phone held sideways, the sentence and the controls are in view without scrolling" {
  set_time_limit(120s)
  tab = open_room(far_table, screen: Screen(800, 380, is_touch: each(false, true)))
  expect status(tab).ends_with("Then set the gap, and swing.")
  for (width, height) in [(800, 380), (700, 360), (740, 360), (844, 390), (932, 430)] {
    tab.resize(width, height)
    expect not tab.overflows_horizontally(css("html"))
    for part in [".masthead", "canvas", ".stage [role=status]", ".controls"] {
      expect is_on_screen(tab, css(part), height)
    }
  }
}

test "on a screen 360 wide, every room can be chosen, and the page doesn't scroll sideways" {
  set_time_limit(120s)
  tab = open_cafe()
  tab.resize(360, 740)
  expect tab.bounding_boxes(css("nav button")).count(box => box.width >= 40.0) == 14
  for puzzle in levels.all {
    choose_room(tab, puzzle)
    expect room_name(tab) == puzzle.name and not tab.overflows_horizontally(css("html"))
  }
}

test "random play never breaks the page" {
  set_time_limit(120s)
  tab = open_cafe()
  if each(false, true) { choose_room(tab, mind_your_head) }
  tab.run_random_steps(40)
}
