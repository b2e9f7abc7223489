// More than one finger at a time.
import random
import test_tabs { BrowserTab, css, wait }
import ./player {
  canvas, open_cafe, open_room, pair_shown, phone, pixel_of, pull_by_finger, sentence,
  stars_on_card, tally, wait_for_calm, weight_button, winning_pull,
}
import ./rules/levels { first_order, mind_your_head }
import ./rules/vector { Vector }

with test_tabs

fn put(tab: BrowserTab, finger: Int, at: Vector) {
  tab.finger_down(canvas, at.x, at.y, finger: finger)
}

fn slide(tab: BrowserTab, finger: Int, to: Vector) {
  tab.finger_move(canvas, to.x, to.y, finger: finger)
}

fn expect_no_swing(tab: BrowserTab) {
  wait(600ms)
  expect tally(tab) == ["0 of 1", "0 par 1", "0"] and tab.value("Force") == "27"
}

fn expect_win_on_letting_go(tab: BrowserTab) {
  tab.finger_up()
  wait_for_calm()
  expect tally(tab) == ["1 of 1", "1 par 1", "0"] and stars_on_card(tab) == 3
}

test "a pinch doesn't swing, nor does the finger that it leaves behind, but the next pull does" {
  set_time_limit(120s)
  tab = open_cafe(screen: phone)
  left = pixel_of(tab, 52.0, 42.0)
  ends = [left - Vector(90.0, 0.0), left + Vector(130.0, 0.0)]
  (first, last) = each((1, 2), (2, 1))
  for is_dragged_on in [false, true] {
    put(tab, 1, left)
    put(tab, 2, left + Vector(40.0, 0.0))
    for index, end in ends { slide(tab, index + 1, end) }
    tab.finger_up(finger: first)
    if is_dragged_on { slide(tab, last, ends[last - 1] - Vector(0.0, 100.0)) }
    tab.finger_up(finger: last)
    expect_no_swing(tab)
  }

  pull_by_finger(tab, 40, 42, winning_pull)
  expect_win_on_letting_go(tab)
}

test "with two weights, a second finger calls off the pull, and doesn't choose the other weight" {
  set_time_limit(120s)
  tab = open_room(mind_your_head, screen: phone)
  pull_by_finger(tab, 28, 40, 50.0)
  expect tab.value("Force") == "28"
  put(tab, 2, pixel_of(tab, 54.0, 40.0))
  for finger in [1, 2] { tab.finger_up(finger: finger) }
  wait(600ms)
  expect pair_shown(tab) == ["left 25 at (28, 40)", "right 20 at (56, 58)", "together"]
  expect tab.attribute(weight_button(:left), "aria-pressed") == "true"
  expect tally(tab)[1] == "0 par 1"
}

// The fates follow a lone weight's mark, which the slip doesn't give.
fn aim_shown(tab: BrowserTab) -> List<Text> {
  tab.texts(css(".fate, .force b, .weights [aria-pressed=true], .weights small"))
}

// Both are open floor in First Order, and each is in a tape in Mind Your Head.
const places: List<Vector> = [Vector(24.0, 44.0), Vector(54.0, 60.0)]

test "however fingers come and go, none aims or swings from the second's coming until all have left" {
  set_time_limit(120s)
  tab = open_room(each(first_order, mind_your_head), screen: phone)
  var dice = random.new(each(1, 2))
  for _ in 0..6 {
    start = pixel_of(tab, 20.0, 52.0)
    put(tab, 1, start)
    before = aim_shown(tab)
    if dice.below(3) > 0 { slide(tab, 1, start + Vector(0.0, 90.0)) }
    if dice.below(3) == 0 { tab.press("escape") }

    var down: List<Int> = [1], finger = 2
    while not down.is_empty() {
      place = places[dice.below(places.size)]
      pixel = pixel_of(tab, place.x, place.y)
      if down.has(finger) {
        slide(tab, finger, pixel - Vector(0.0, 80.0))
        tab.finger_up(finger: finger)
        down.retain(it => it != finger)
      } else {
        put(tab, finger, pixel)
        down.push(finger)
      }

      expect aim_shown(tab) == before
      finger = 1 + dice.below(3)
    }

    wait(600ms)
    expect tally(tab)[1] == "0 par 1"
  }
}

test "a pinch that has one finger off the picture doesn't swing, but a finger may rest there" {
  set_time_limit(120s)
  tab = open_cafe(screen: phone)
  is_first = each(true, false)
  for travel in [60.0, 4.0] {
    if is_first { tab.finger_down(sentence, 120.0, 30.0, finger: 2) }
    pull_by_finger(tab, 40, 42, winning_pull)
    if not is_first { tab.finger_down(sentence, 120.0, 30.0, finger: 2) }
    tab.finger_move(sentence, 120.0, 30.0 + travel, finger: 2)
    tab.finger_up(finger: 2)
    if travel > 4.0 {
      tab.finger_up()
      expect_no_swing(tab)
    }
  }

  expect_win_on_letting_go(tab)
}
