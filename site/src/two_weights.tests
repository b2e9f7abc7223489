// The rooms that have a pair of weights. A negative gap has the left one first.
import test_tabs { css, wait }
import ./colors { cross_red, halo_yellow, white }
import ./player {
  aim_thump, choose_room, click_floor, color_at, fates, fits, is_scrolled, open_cafe, open_room,
  pair_shown, phone, stars_on_card, status, swing_thump, tally, toward_left, toward_right,
  wait_for_calm, weight_button, window_of,
}
import ./rules/level { Blow, Side, Thump }
import ./rules/levels { far_table, first_order, heave_together, mind_your_head }

with test_tabs

test "in Heave Together, the gap makes the ripples meet under the mug" {
  set_time_limit(120s)
  tab = open_room(heave_together)
  expect pair_shown(tab) == ["left 50 at (20, 20)", "right 50 at (102, 22)", "together"]
  expect fates(tab) == ["stays"]
  for (gap, words, fate) in [
    (19, "right first by 19", "stays"), (-16, "left first by 16", "hops"),
    (-22, "left first by 22", "hops"), (-17, "left first by 17", "on target"),
    (-21, "left first by 21", "on target"), (-19, "left first by 19", "on target"),
  ] {
    tab.type("Gap", "{gap}")
    expect pair_shown(tab)[2] == words and fates(tab) == [fate]
  }

  tab.click("Swing")
  wait_for_calm()
  expect tally(tab) == ["1 of 1", "1 par 1", "0"] and stars_on_card(tab) == 3
}

test "the hint sets both marks, and the keys do the rest" {
  set_time_limit(120s)
  tab = open_room(mind_your_head)
  tab.click("Hint")
  expect pair_shown(tab) == ["left 25 at (25, 62)", "right 20 at (59, 47)", "together"]
  for key in ["w", "up", "x", "s", "left", "d", "d", "a"] { tab.press(key) }
  expect pair_shown(tab) == ["left 26 at (25, 61)", "right 19 at (58, 47)", "right first by 1"]
  expect tab.attribute(weight_button(:right), "aria-pressed") == "true"
    and tab.value("Force") == "19"

  tab.press("r")
  expect pair_shown(tab) == ["left 25 at (20, 52)", "right 20 at (56, 58)", "together"]
  expect tab.attribute(weight_button(:left), "aria-pressed") == "true"
}

test "neither the sliders nor the keys take the gap past 60, or a force past 50" {
  set_time_limit(120s)
  tab = open_room(heave_together)
  for (end, key, words) in [("home", "a", "left first by 60"), ("end", "d", "right first by 60")] {
    tab.press_in("Gap", end)
    expect pair_shown(tab)[2] == words
    tab.press(key)
    expect pair_shown(tab)[2] == words
  }

  tab.press_in("Force", "end")
  tab.press("w")
  expect pair_shown(tab)[0] == "left 50 at (20, 20)"

  // The slider's own range has to follow the room, both ways.
  choose_room(tab, first_order)
  tab.press_in("Force", "end")
  expect tab.value("Force") == "100" and not tab.is_visible(css(".gap, .weights"))
  choose_room(tab, heave_together)
  expect tab.value("Force") == "50"
}

test "on a phone, each tap on one of the gap's buttons moves it a tick, as far as 60" {
  set_time_limit(120s)
  tab = open_room(far_table, screen: phone)
  expect fits(tab, css(".controls"), window_of(phone.width, phone.height)) and not is_scrolled(tab)
  places = tab.bounding_boxes(css(".gap button"))
  for _ in 0..13 { tab.tap(toward_left) }
  expect pair_shown(tab) == ["left 25 at (20, 20)", "right 25 at (44, 60)", "left first by 13"]
  tab.tap(toward_right)
  expect pair_shown(tab)[2] == "left first by 12" and tab.value("Gap") == "-12"

  for (gap, button, words) in [
    ("-59", toward_left, "left first by 60"),
    ("59", toward_right, "right first by 60"),
  ] {
    tab.type("Gap", gap)
    for _ in 0..2 { tab.tap(button) }
    expect pair_shown(tab)[2] == words

    // The buttons stay under the finger, however long the words between them are.
    expect tab.bounding_boxes(css(".gap button")) == places
  }

  tab.tap("Swing")
  wait_for_calm()
  expect tally(tab)[1] == "1 par 1"
  tab.tap("Take back")
  expect tally(tab)[1] == "0 par 1" and not tab.overflows_horizontally(css("html"))
}

test "in a room with one weight, X, A and D do nothing" {
  tab = open_cafe()
  tab.focus("Start over")
  before = tab.screen()
  for key in ["x", "a", "d"] { tab.press(key) }
  expect tab.screen() == before and tab.is_focused("Start over")
}

test "the chosen weight's mark has a halo, and only a mark that's at fault is a red cross" {
  set_time_limit(120s)
  tab = open_room(mind_your_head)
  expect color_at(tab, 20.0, 57.8) == halo_yellow and color_at(tab, 56.0, 63.8) != halo_yellow
  tab.press("x")
  expect color_at(tab, 20.0, 57.8) != halo_yellow and color_at(tab, 56.0, 63.8) == halo_yellow

  aim_thump(tab, Thump.paired(Blow(28, 40, 24), Blow(54, 40, 10), -38))
  expect color_at(tab, 28.0, 43.8) == white and color_at(tab, 54.0, 40.0) == cross_red
  click_floor(tab, 70, 60)
  click_floor(tab, 36, 60)
  expect color_at(tab, 70.0, 60.0) == cross_red and color_at(tab, 36.0, 60.0) == cross_red
}

test "a pair that would land on a tossed cup is refused, and the sentence names the weight" {
  set_time_limit(120s)
  tab = open_room(mind_your_head)
  aim_thump(tab, Thump.paired(Blow(28, 40, 24), Blow(54, 40, 10), 60))
  expect tab.is_enabled("Swing")
  for gap in ["-38", "-60"] {
    tab.type("Gap", gap)
    expect status(tab) == "The right weight can't land there. A cup would be under it as it lands."
    tab.press("space")
    wait(1s)
    expect tab.is_disabled("Swing") and tally(tab)[1] == "0 par 1"
  }

  tab.type("Gap", "-37")
  tab.press("space")
  wait_for_calm()
  expect tally(tab)[1] == "1 par 1" and tab.is_disabled("Swing")
  expect status(tab)
    == "The right weight can't land there. Mind the china! Aim a little further off."

  tab.click("Start over")
  aim_thump(tab, Thump.paired(Blow(27, 40, 10), Blow(52, 40, 24), 40))
  expect status(tab) == "The left weight can't land there. A cup would be under it as it lands."
  tab.type("Gap", "30")
  expect tab.is_enabled("Swing")
}

test "the spill of a pair is foretold, and two pairs count as two thumps" {
  set_time_limit(120s)
  tab = open_room(mind_your_head)
  aim_thump(tab, Thump.paired(Blow(26, 60, 40), Blow(54, 60, 40), 0))
  expect fates(tab) == ["spills", "stays"]
  tab.click("Swing")
  wait_for_calm()
  expect tally(tab)[2] == "3"

  // None of a pair's own controls puts that tea back.
  for key in ["x", "a", "d"] { tab.press(key) }
  for side in Side.all { tab.click(weight_button(side)) }
  for button in [toward_left, toward_right] { tab.click(button) }
  tab.type("Gap", "30")
  expect tally(tab)[2] == "3"

  tab.click("Start over")
  swing_thump(tab, Thump.paired(Blow(26, 60, 40), Blow(54, 60, 40), -20))
  wait_for_calm()
  expect tally(tab) == ["1 of 2", "1 par 1", "0"]
  aim_thump(tab, Thump.paired(Blow(26, 62, 48), Blow(58, 62, 48), -49))
  expect fates(tab) == ["served", "on target"]
  tab.click("Swing")
  wait_for_calm()
  expect tally(tab) == ["2 of 2", "2 par 1", "0"] and stars_on_card(tab) == 2
}

test "once a pair is swung, neither hurrying nor aiming elsewhere changes it" {
  set_time_limit(120s)
  tab = open_room(mind_your_head)
  aim_thump(tab, Thump.paired(Blow(25, 62, 40), Blow(59, 47, 48), -55))
  expect fates(tab) == ["on target", "on target"]
  tab.click("Swing")

  // This is before either weight has landed, or between the two.
  wait(each(200ms, 600ms))
  if each(true, false) {
    tab.press("space")
  } else {
    aim_thump(tab, Thump.paired(Blow(14, 36, 10), Blow(60, 68, 10), 60))
    expect pair_shown(tab) == ["left 10 at (14, 36)", "right 10 at (60, 68)", "right first by 60"]
  }

  wait_for_calm()
  expect tally(tab) == ["2 of 2", "1 par 1", "0"] and stars_on_card(tab) == 3
}
