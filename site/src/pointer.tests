import test_tabs { wait }
import ./player {
  Screen, aim_thump, click_floor, fates, is_aimed_at, is_shaking, laptop, open_cafe, open_room,
  pair_shown, phone, pixel_of, point_at, pull_by_finger, pull_by_mouse, status, swing_with, tally,
  wait_for_calm, weight_button, winning_pull,
}
import ./rules/level { Thump }
import ./rules/levels { heave_together, mind_your_head }

with test_tabs

test "pulling back sets the force, and letting go swings at the place that was pressed" {
  set_time_limit(120s)
  tab = open_cafe()
  pull_by_mouse(tab, 40, 42, winning_pull)
  expect tab.value("Force") == "39"
  tab.pointer_up()
  point_at(tab, 110, 20)
  wait_for_calm()
  expect tally(tab) == ["1 of 1", "1 par 1", "0"]
}

test "going back to where a pull began calls it off" {
  set_time_limit(120s)
  tab = open_cafe()
  pull_by_mouse(tab, 40, 42, winning_pull)
  point_at(tab, 40, 42, pulled: 5.0)
  tab.pointer_up()
  wait(1s)
  expect tally(tab)[1] == "0 par 1" and tab.value("Force") == "27"
}

test "a click pins the mark, so the mouse can cross the floor to the controls" {
  set_time_limit(120s)
  tab = open_cafe()
  click_floor(tab, 50, 42)
  point_at(tab, 110, 20)
  swing_with(tab, 29)
  expect tally(tab) == ["1 of 1", "1 par 1", "0"]
}

test "a mouse that only passes over the floor leaves the mark where it was" {
  set_time_limit(120s)
  tab = open_cafe()
  point_at(tab, 110, 20)
  tab.hover("Swing")
  swing_with(tab, 39)
  expect tally(tab) == ["1 of 1", "1 par 1", "0"]
}

test "Escape frees a pinned mark to follow the mouse, and it goes back when the mouse leaves" {
  set_time_limit(120s)
  tab = open_cafe(screen: laptop)
  aim_thump(tab, Thump(50, 42, 29))
  point_at(tab, 62, 42)
  expect status(tab).starts_with("The mark is set") and fates(tab) == ["on target"]
  tab.press("escape")
  point_at(tab, 63, 42)
  expect status(tab) == "Mind the china! Aim a little further off."
  tab.hover("Swing")
  expect is_aimed_at(tab, 50.0, 42.0, 29) and fates(tab) == ["on target"]
  expect status(tab).starts_with("Press where the weight should land")
}

test "the page says why it won't swing at a cup or a wall" {
  set_time_limit(120s)
  tab = open_cafe()
  point_at(tab, 64, 6)
  expect status(tab) == "The weight needs open floor, clear of walls and pillars."
  point_at(tab, 62, 42)
  expect status(tab) == "Mind the china! Aim a little further off." and tab.is_disabled("Swing")
  tab.pointer_down()
  point_at(tab, 62, 42, pulled: 100.0)
  tab.pointer_up()
  wait(1s)
  expect tally(tab)[1] == "0 par 1"
}

test "a pull while the floor shakes hurries it along, and isn't a second thump" {
  set_time_limit(120s)
  tab = open_cafe()
  for _ in 0..2 {
    pull_by_mouse(tab, 40, 42, winning_pull)
    tab.pointer_up()
    wait(1s)
  }

  expect status(tab) == "Tea is served." and tally(tab) == ["1 of 1", "1 par 1", "0"]
}

test "a touch that the browser cancels doesn't swing" {
  set_time_limit(120s)
  tab = open_cafe(screen: Screen(390, 800, is_touch: true))
  pull_by_finger(tab, 40, 42, winning_pull)
  tab.cancel_touch()
  wait(1s)
  expect tally(tab)[1] == "0 par 1" and tab.value("Force") == "27"
}

test "with two weights, a pull sets the one whose tape was pressed, and doesn't swing" {
  set_time_limit(120s)
  tab = open_room(heave_together)
  for (pulled, force) in [(72.0, 39), (pixel_of(tab, 104.0, 20.0).x - 1.0, 50)] {
    pull_by_mouse(tab, 104, 20, pulled)
    tab.pointer_up()
    wait(1s)
    expect pair_shown(tab) == ["left 50 at (20, 20)", "right {force} at (104, 20)", "together"]
    expect tally(tab)[1] == "0 par 1"
  }

  for key in ["x", "s", "a", "a"] { tab.press(key) }
  expect pair_shown(tab) == ["left 49 at (20, 20)", "right 50 at (104, 20)", "left first by 2"]
  click_floor(tab, 31, 20)
  expect status(tab)
    == "The left weight can't land there. The crane only reaches inside the striped tape."
  expect tab.is_disabled("Swing")
}

test "a press that just misses a tape leaves the other weight alone" {
  tab = open_room(heave_together)
  click_floor(tab, 97, 20)
  expect pair_shown(tab) == ["left 50 at (20, 20)", "right 50 at (97, 20)", "together"]
}

test "a pair's marks don't follow the mouse, or a press outside the tapes that hurries the floor" {
  set_time_limit(120s)
  tab = open_room(heave_together)
  opening = pair_shown(tab)
  point_at(tab, 25, 15)
  expect pair_shown(tab) == opening
  tab.press("space")
  wait(600ms)
  expect is_shaking(tab)
  click_floor(tab, 60, 30)
  wait(1s)
  expect not is_shaking(tab) and pair_shown(tab) == opening
}

test "changing weights in the middle of a pull doesn't hand its force to the other" {
  set_time_limit(120s)
  tab = open_room(mind_your_head)
  pull_by_mouse(tab, 56, 58, 72.0)
  tab.press("x")
  point_at(tab, 56, 58, pulled: 90.0)
  tab.press("escape")
  tab.pointer_up()
  expect pair_shown(tab) == ["left 25 at (20, 52)", "right 39 at (56, 58)", "together"]
}

test "on a phone, a pair is aimed and swung by touch" {
  set_time_limit(120s)
  tab = open_cafe(screen: phone)
  tab.tap("Room 12: Mind Your Head, 0 stars")
  for (column, row, pulled) in [(25, 62, -74.0), (59, 47, -90.0)] {
    pull_by_finger(tab, column, row, pulled)
    tab.finger_up()
  }

  tab.tap(weight_button(:left))
  expect tab.value("Force") == "40"

  // A finger slides along the gap until it reads right.
  slider = tab.bounding_box("Gap")
  var x = 40.0
  tab.finger_down("Gap", x, slider.height / 2.0)
  while x > 0.0 and tab.value("Gap") != "-55" {
    x -= 1.0
    tab.finger_move("Gap", x, slider.height / 2.0)
  }

  tab.finger_up()
  expect pair_shown(tab) == ["left 40 at (25, 62)", "right 48 at (59, 47)", "left first by 55"]
  tab.tap("Swing")
  wait_for_calm()
  expect tally(tab) == ["2 of 2", "1 par 1", "0"]
}
