// A negative gap has the left weight first.
import test_tabs { BrowserTab, TestColor, becomes_true, css, role, wait }
import ./colors { tea }
import ./paint/camera
import ./player {
  aim_thump, canvas, choose_room, color_at, fates, has_cup_at, is_aimed_at, is_shaking, open_cafe,
  open_room, pair_shown, play, point_at, pull_by_mouse, stars_on_card, status, swing_thump,
  swing_with, tally, wait_for_calm, weight_button,
}
import ./rules/helpers { unseating }
import ./rules/level { Blow, Thump }
import ./rules/levels {
  cross_purposes, first_order, in_the_shade, last_orders, mind_your_head, rush_hour,
}
import ./rules/vector { Vector }

with test_tabs

test "a thump that's taken back doesn't count, and its aim comes back to be adjusted" {
  set_time_limit(120s)
  tab = open_cafe()
  expect tab.is_disabled("Take back")
  play(tab, [Thump(40, 42, 28)])
  expect has_cup_at(tab, 75.6, 42.0) and tab.is_disabled("Hint")

  aim_thump(tab, Thump(30, 60, 70))
  tab.click("Take back")
  expect has_cup_at(tab, 64.0, 42.0) and not has_cup_at(tab, 75.6, 42.0)
  expect tally(tab) == ["0 of 1", "0 par 1", "0"] and is_aimed_at(tab, 40.0, 42.0, 28)
  expect tab.is_enabled("Hint") and tab.is_disabled("Take back")
  point_at(tab, 110, 20)
  expect is_aimed_at(tab, 40.0, 42.0, 28)

  swing_with(tab, 39)
  expect tally(tab) == ["1 of 1", "1 par 1", "0"] and stars_on_card(tab) == 3
}

test "a cup that was thrown off its saucer is served again, and par can still be made" {
  set_time_limit(120s)
  tab = open_room(rush_hour, after: unseating)
  expect tally(tab) == ["2 of 4", "3 par 3", "0"]
  tab.press("u")
  expect tally(tab) == ["3 of 4", "2 par 3", "0"] and has_cup_at(tab, 56.6, 61.6)
  play(tab, [Thump(47, 59, 15)])
  expect tally(tab) == ["4 of 4", "3 par 3", "0"] and stars_on_card(tab) == 3
}

test "a pair goes back as one, with both marks, both forces and its gap" {
  set_time_limit(120s)
  tab = open_room(last_orders, after: [
    Thump.paired(Blow(51, 57, 29), Blow(85, 64, 19), 47),
    Thump.paired(Blow(43, 56, 49), Blow(81, 60, 38), -28),
  ])
  expect tally(tab) == ["3 of 4", "2 par 2", "0"]
  aim_thump(tab, Thump.paired(Blow(33, 66, 12), Blow(95, 55, 14), 9))
  tab.click("Take back")
  expect tally(tab) == ["2 of 4", "1 par 2", "0"]
  expect pair_shown(tab) == ["left 49 at (43, 56)", "right 38 at (81, 60)", "left first by 28"]
  expect tab.attribute(weight_button(:right), "aria-pressed") == "true"

  tab.type("Gap", "-33")
  expect fates(tab) == ["served", "on target", "on target", "served"]
  tab.click("Swing")
  wait_for_calm()
  expect tally(tab) == ["4 of 4", "2 par 2", "0"] and stars_on_card(tab) == 3
}

test "U does nothing from a swing until the floor is at rest, then or later" {
  set_time_limit(120s)
  tab = open_room(mind_your_head)
  swing_thump(tab, Thump.paired(Blow(28, 40, 24), Blow(54, 40, 10), -37))

  // The weights land 350 and 658 milliseconds after the swing.
  for (pause, is_down) in [(200ms, false), (300ms, true), (500ms, true)] {
    wait(pause)
    tab.press("u")
    expect is_shaking(tab) == is_down and tab.is_disabled("Take back")
  }

  tab.key_down("u")
  wait_for_calm()
  tab.key_repeat("u")
  tab.key_up("u")
  expect tally(tab)[1] == "1 par 1" and has_cup_at(tab, 59.5, 40.0)
  expect status(tab)
    == "The right weight can't land there. Mind the china! Aim a little further off."

  tab.press("u")
  expect has_cup_at(tab, 40.0, 40.0) and tab.is_enabled("Swing")
}

test "a new round has nothing to take back" {
  set_time_limit(120s)
  tab = open_room(cross_purposes, after: [Thump(96, 56, 17)])
  expect tally(tab)[0] == "1 of 2" and tab.is_enabled("Take back")
  match each("start over", "another room", "reload") {
    "start over" => tab.click("Start over")
    "another room" => choose_room(tab, in_the_shade)
    else => tab.reload()
  }

  before = tab.screen()
  tab.press("u")
  expect tab.is_disabled("Take back") and tab.screen() == before
}

test "taking back ends a pull without a swing, and the pull leaves nothing in the aim" {
  set_time_limit(120s)
  tab = open_room(cross_purposes, after: [Thump(96, 56, 17)])
  tab.type("Force", "60")
  pull_by_mouse(tab, 34, 24, 40.0)
  tab.press("u")
  point_at(tab, 34, 24, pulled: 80.0)
  tab.pointer_up()
  wait_for_calm()
  expect tally(tab) == ["0 of 2", "0 par 2", "0"] and is_aimed_at(tab, 96.0, 56.0, 17)
  expect color_at(tab, 84.0, 56.0, above: 3.7) == tea and fates(tab) == ["stays", "on target"]
}

test "with nothing to take back, U leaves a pull alone" {
  set_time_limit(120s)
  tab = open_room(cross_purposes)
  pull_by_mouse(tab, 34, 24, 40.0)
  tab.press("u")
  tab.pointer_up()
  wait_for_calm()
  expect tally(tab)[1] == "1 par 2"
}

test "spilled tea and its stain outlast Take back, and so do the stars that were earned" {
  set_time_limit(120s)
  tab = open_room(first_order, after: [Thump(40, 42, 39)])
  tab.click("Try again")
  play(tab, [Thump(40, 42, 50)])
  tab.click("Take back")
  expect tally(tab) == ["0 of 1", "0 par 1", "1"] and tab.is_visible(role(:img, "4 of 5 sips left"))
  expect color_at(tab, 91.0, 37.0).g < 100

  swing_with(tab, 39)
  expect tab.texts(css(".verdict .met")) == ["Every cup served", "Within par"]
  tab.reload()
  expect tab.is_visible(role(:button, "Room 1: First Order, 3 stars"))
}

// The rays around the saucer at (62, 56) slow down as they come to this pixel.
fn color_in_sparkles(tab: BrowserTab) -> TestColor {
  wait(200ms)
  ray = camera.project(Vector(62.0, 56.0), above: 2.0) - Vector(62.5, 0.0)
  pixel = ray * (tab.bounding_box(canvas).width / camera.width)
  tab.color_at(canvas, pixel.x, pixel.y)
}

test "a saucer stops sparkling as soon as its cup is taken back" {
  set_time_limit(120s)
  tab = open_room(cross_purposes)
  swing_thump(tab, Thump(96, 56, 17))
  expect becomes_true(1s, () => is_shaking(tab))
  tab.press("space")
  expect becomes_true(1s, () => not is_shaking(tab))
  tab.press("u")
  soon = color_in_sparkles(tab)
  wait(2s)
  expect color_in_sparkles(tab) == soon
}
