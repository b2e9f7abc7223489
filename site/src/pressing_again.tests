// Take back and the gap's buttons, which are made to be pressed several times over.
import test_tabs { BrowserTab, wait }
import ./colors { tea }
import ./player {
  canvas, click_floor, color_at, is_shaking, open_room, pair_shown, pull_by_finger, tally,
  toward_left, toward_right,
}
import ./rules/level { Thump }
import ./rules/levels { first_order, heave_together, mind_your_head }

with test_tabs

// This moves nothing, so it can be swung any number of times.
const harmless = heave_together.opening

fn tab_to(tab: BrowserTab, button: Str) {
  tab.focus(canvas)
  for _ in 0..10 {
    if not tab.is_focused(button) { tab.press("tab") }
  }

  expect tab.is_focused(button)
}

// A swing would have landed by the time that this returns.
fn press_and_wait(tab: BrowserTab, key: Str) {
  tab.press(key)
  wait(600ms)
}

fn after_a_spill() -> BrowserTab {
  tab = open_room(first_order, after: [Thump(40, 42, 10), Thump(40, 42, 55)])
  expect tally(tab) == ["0 of 1", "2 par 1", "1"]
  tab
}

test "each press of Space or Enter on Take back goes one further back, and W frees Space to swing" {
  set_time_limit(120s)
  tab = after_a_spill()
  key = each("space", "enter")
  tab_to(tab, "Take back")
  for thumps in [1, 0, 0, 0] {
    press_and_wait(tab, key)
    expect tally(tab) == ["0 of 1", "{thumps} par 1", "1"] and tab.is_focused("Take back")
  }

  expect color_at(tab, 64.0, 42.0, above: 3.7) == tea
  expect tab.is_disabled("Take back")
  tab.press("w")
  press_and_wait(tab, "space")
  expect tally(tab)[1] == "1 par 1" and tab.value("Force") == "11"
}

test "after taking back by a click or by U, Space swings" {
  set_time_limit(120s)
  tab = after_a_spill()
  tab_to(tab, "Take back")
  if each(true, false) { tab.click("Take back") } else { tab.press("u") }
  press_and_wait(tab, "space")
  expect tally(tab)[1] == "2 par 1"
}

test "each press of Space on a gap's button moves it a tick, as far as 60, but a click frees Space" {
  set_time_limit(120s)
  tab = open_room(mind_your_head)
  for (gap, words) in [("0", "left first by 3"), ("-59", "left first by 60")] {
    tab.type("Gap", gap)
    tab_to(tab, toward_left)
    for _ in 0..3 { press_and_wait(tab, "space") }
    expect pair_shown(tab)[2] == words and tally(tab)[1] == "0 par 1"
  }

  tab.click("Start over")
  tab.click(toward_left)
  press_and_wait(tab, "space")
  expect tally(tab)[1] == "1 par 1"
}

test "by either key, held or not, each press of these buttons does its own job once, and no other" {
  set_time_limit(120s)
  (button, gap, gap_step, thump_step) =
    each(("Take back", 0, 0, -1), (toward_left, -57, -1, 0), (toward_right, 57, 1, 0))
  tab = open_room(heave_together, after: [harmless; 3])
  tab.type("Gap", "{gap}")
  tab_to(tab, button)
  for index, key in ["enter", "space", "space", "enter", "space", "enter"] {
    tab.key_down(key)
    for _ in 0..(index + 1) % 3 { tab.key_repeat(key) }
    tab.key_up(key)
    wait(600ms)

    // Each button has three steps left in it.
    steps = min(index + 1, 3)
    expect tally(tab)[1] == "{3 + thump_step * steps} par 1"
    expect tab.value("Gap") == "{gap + gap_step * steps}" and tab.is_focused(button)
  }
}

test "with nothing left to take back, the button keeps Space through a visit to another window" {
  set_time_limit(120s)
  tab = open_room(heave_together, after: [harmless])
  tab.press_in("Take back", "space")
  tab.fire_event("Take back", "blur")
  wait(600ms)
  press_and_wait(tab, "space")
  expect tally(tab)[1] == "0 par 1"
}

type Release = by_key(Text) | by_mouse_on_floor | by_finger_on_floor | by_click | by_tap

test "Space swings again after an aiming key, a press on the floor, a click or a tap" {
  set_time_limit(120s)
  button = each("Take back", toward_left)
  tab = open_room(heave_together, after: [harmless])
  releases: List<Release> = [
    :by_key("left"), :by_key("s"), :by_key("d"), :by_mouse_on_floor, :by_finger_on_floor,
    :by_click, :by_tap,
  ]
  for release in releases {
    tab.press_in(button, "space")
    expect tab.is_focused(button)
    box = tab.bounding_box(button)
    match release {
      :by_key(key) => tab.press(key)
      :by_mouse_on_floor => click_floor(tab, 20, 20)
      :by_finger_on_floor => {
        pull_by_finger(tab, 20, 20, 50.0)
        tab.finger_up()
      }
      :by_click => {
        tab.point_at(button, box.width / 2.0, box.height / 2.0)
        tab.pointer_down()
        tab.pointer_up()
      }
      :by_tap => {
        tab.finger_down(button, box.width / 2.0, box.height / 2.0)
        tab.finger_up()
      }
    }

    press_and_wait(tab, "space")
    expect is_shaking(tab)
    tab.press("space")
    wait(1.6s)
  }
}
