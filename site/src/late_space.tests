// A press of Space that was meant to hurry the floor, and comes just too late.
import test_tabs { BrowserTab, becomes_true, wait }
import ./player { canvas, has_card, is_shaking, open_room, room_name, swing_thump, tally }
import ./rules/level { Thump }
import ./rules/levels { cross_purposes, first_order }

with test_tabs

// Returns in the frame in which the floor comes to rest. Frames are a tenth of a second apart.
fn swing_until_settled(tab: BrowserTab, thump: Thump, is_hurried: Bool = false) {
  tab.set_frame_rate(10)
  swing_thump(tab, thump)
  expect becomes_true(1s, () => is_shaking(tab))
  if is_hurried { tab.press("space") }
  expect becomes_true(if is_hurried { 1s } else { 4s }, () => not is_shaking(tab))
}

test "Space doesn't swing a fifth of a second after the floor settles, but does a second later" {
  set_time_limit(120s)
  tab = open_room(cross_purposes)
  swing_until_settled(tab, Thump(96, 56, 17))
  wait(200ms)
  tab.press("space")
  wait(1s)
  expect tally(tab)[1] == "1 par 2"
  tab.press("space")
  wait(1s)
  expect tally(tab)[1] == "2 par 2"
}

test "a long press of Space just after a win leaves the card up, and the next goes on" {
  set_time_limit(120s)
  tab = open_room(first_order)
  swing_until_settled(tab, Thump(40, 42, 39))
  wait(200ms)
  tab.key_down("space")
  wait(1s)
  tab.key_repeat("space")
  tab.key_up("space")
  expect has_card(tab) and room_name(tab) == "First Order"
  tab.press("space")
  expect not has_card(tab) and room_name(tab) == "Tea for Two"
}

// In First Order, a force of 10 leaves the round going, 39 wins it and 100 loses it.
test "wherever Space would swing or leave the card, it waits half a second after the floor" {
  set_time_limit(120s)
  (force, control) = each(
    (10, canvas),
    (10, "Force"),
    (10, "Swing"),
    (39, "Next room"),
    (39, "Try again"),
    (100, "Try again"),
  )
  (is_hurried, delay) = each((false, 0ms), (true, 450ms), (true, 550ms))
  tab = open_room(first_order)
  swing_until_settled(tab, Thump(40, 42, force), is_hurried: is_hurried)
  before = tab.screen()
  wait(delay)
  tab.press_in(control, "space")
  wait(600ms)
  expect (tab.screen() == before) == (delay <= 500ms)
}

test "the half second is real time, which goes on in a hidden tab" {
  set_time_limit(120s)
  tab = open_room(first_order)
  swing_until_settled(tab, Thump(40, 42, 39))
  tab.hide()
  wait(600ms)
  tab.show()
  tab.press("space")
  expect room_name(tab) == "Tea for Two"
}

test "the pointer and Enter work as soon as the floor settles" {
  set_time_limit(120s)
  (force, control, thumps) = each((10, "Swing", "2 par 1"), (39, "Next room", "0 par 1"))
  tab = open_room(first_order)
  swing_until_settled(tab, Thump(40, 42, force))
  if each(true, false) { tab.click(control) } else { tab.press_in(control, "enter") }
  wait(600ms)
  expect tally(tab)[1] == thumps
}

test "just after the floor settles, Space still presses the other buttons" {
  set_time_limit(120s)
  tab = open_room(first_order)
  swing_until_settled(tab, Thump(40, 42, 10))
  tab.press_in("Start over", "space")
  expect tally(tab)[1] == "0 par 1"
}

test "Space still hurries a thump that lands within that half second" {
  set_time_limit(120s)
  tab = open_room(first_order)
  swing_until_settled(tab, Thump(40, 42, 10))
  tab.click("Swing")
  wait(400ms)
  expect is_shaking(tab)
  tab.press("space")
  expect becomes_true(1s, () => not is_shaking(tab))
}
