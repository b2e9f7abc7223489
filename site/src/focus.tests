// Where the focus goes, and so who gets Space.
import test_tabs { BrowserTab, css, role, wait }
import ./colors { tea }
import ./player {
  canvas, click_floor, color_at, has_card, is_shaking, laptop, open_cafe, open_room, pair_shown,
  phone, pull_by_finger, tab_to, tally, toward_left, toward_right, wait_for_calm,
}
import ./rules/helpers { harmless_pair }
import ./rules/level { Thump }
import ./rules/levels { far_table, first_order, heave_together, mind_your_head }

with test_tabs

// A swing would have landed by the time that this returns.
fn press_and_wait(tab: BrowserTab, key: Str) {
  tab.press(key)
  wait(600ms)
}

fn after_a_spill() -> BrowserTab {
  tab = open_room(first_order, after: [Thump(40, 42, 10), Thump(40, 42, 55)])
  expect tally(tab) == ["0 of 1", "2 par 1", "1"]
  tab
}

test "each press of Space or Enter on Take back goes one further back, and W frees Space to swing" {
  set_time_limit(120s)
  tab = after_a_spill()
  key = each("space", "enter")
  tab_to(tab, "Take back")
  for thumps in [1, 0, 0, 0] {
    press_and_wait(tab, key)
    expect tally(tab) == ["0 of 1", "{thumps} par 1", "1"] and tab.is_focused("Take back")
  }

  expect color_at(tab, 64.0, 42.0, above: 3.7) == tea
  expect tab.is_disabled("Take back")
  tab.press("w")
  press_and_wait(tab, "space")
  expect tally(tab)[1] == "1 par 1" and tab.value("Force") == "11"
}

test "once Take back has nothing left and the focus has moved on, Tab skips it" {
  set_time_limit(120s)
  tab = open_room(first_order, screen: laptop, after: [Thump(40, 42, 10)])
  tab.press_in("Take back", "space")
  expect tab.is_focused("Take back") and tally(tab)[1] == "0 par 1"
  tab.press("tab")
  expect tab.is_focused("Start over")
  tab.press("shift+tab")
  expect tab.is_focused("Hint")
}

test "after taking back by a click or by U, Space swings" {
  set_time_limit(120s)
  tab = after_a_spill()
  tab_to(tab, "Take back")
  if each(true, false) { tab.click("Take back") } else { tab.press("u") }
  press_and_wait(tab, "space")
  expect tally(tab)[1] == "2 par 1"
}

test "each press of Space on a gap's button moves it a tick, as far as 60, but a click frees Space" {
  set_time_limit(120s)
  tab = open_room(mind_your_head)
  for (gap, words) in [("0", "left first by 3"), ("-59", "left first by 60")] {
    tab.type("Gap", gap)
    tab_to(tab, toward_left)
    for _ in 0..3 { press_and_wait(tab, "space") }
    expect pair_shown(tab)[2] == words and tally(tab)[1] == "0 par 1"
  }

  tab.click("Start over")
  tab.click(toward_left)
  press_and_wait(tab, "space")
  expect tally(tab)[1] == "1 par 1"
}

test "with nothing left to take back, the button keeps Space through a visit to another window" {
  set_time_limit(120s)
  tab = open_room(heave_together, after: [harmless_pair])
  tab.press_in("Take back", "space")
  tab.fire_event("Take back", "blur")
  wait(600ms)
  press_and_wait(tab, "space")
  expect tally(tab)[1] == "0 par 1"
}

type Release = by_key(Text) | by_mouse_on_floor | by_finger_on_floor | by_click | by_tap

test "Space swings again after an aiming key, a press on the floor, a click or a tap" {
  set_time_limit(120s)
  button = each("Take back", toward_left)
  tab = open_room(heave_together, after: [harmless_pair])
  releases: List<Release> = [
    :by_key("left"), :by_key("s"), :by_key("d"), :by_mouse_on_floor, :by_finger_on_floor,
    :by_click, :by_tap,
  ]
  for release in releases {
    tab.press_in(button, "space")
    expect tab.is_focused(button)
    box = tab.bounding_box(button)
    match release {
      :by_key(key) => tab.press(key)
      :by_mouse_on_floor => click_floor(tab, 20, 20)
      :by_finger_on_floor => {
        pull_by_finger(tab, 20, 20, 50.0)
        tab.finger_up()
      }
      :by_click => {
        tab.point_at(button, box.width / 2.0, box.height / 2.0)
        tab.pointer_down()
        tab.pointer_up()
      }
      :by_tap => {
        tab.finger_down(button, box.width / 2.0, box.height / 2.0)
        tab.finger_up()
      }
    }

    press_and_wait(tab, "space")
    expect is_shaking(tab)
    tab.press("space")
    wait(1.6s)
  }
}

test "a focused control keeps its own keys, and the guide doesn't play the game" {
  tab = open_cafe()
  tab.press_in("Force", "right")
  expect tab.value("Force") == "28"
  tab.press_in(role(:button, "How to play"), "space")
  expect tab.is_visible(role(:dialog)) and tab.is_visible("Harder")
  tab.press("w")
  tab.press("escape")
  expect not tab.is_visible(role(:dialog))
    and tab.value("Force") == "28"
    and tab.is_enabled("Swing")
}

test "once the round is won or lost, U doesn't even take the focus from the card" {
  set_time_limit(120s)
  (force, button) = each((39, "Next room"), (100, "Try again"))
  tab = open_room(first_order, after: [Thump(40, 42, force)])
  before = tab.screen()
  tab.press("u")
  expect has_card(tab) and tab.is_disabled("Take back")
  expect tab.screen() == before and tab.is_focused(button)
}

test "on a phone that's scrolled down to the cups, a tick or Take back doesn't move the page" {
  set_time_limit(120s)
  tab = open_room(far_table, screen: phone)
  tab.tap("Swing")
  wait_for_calm()
  tab.scroll_by(css(".swing"), 0.0, 300.0)
  wait(600ms)
  place = tab.bounding_box(css(".controls"))
  expect tab.bounding_box(canvas).y < 0.0
  for button in [toward_left, toward_right, "Take back"] {
    tab.tap(button)
    wait(600ms)
    expect tab.bounding_box(css(".controls")) == place and tab.is_focused(canvas)
  }
}
