import test_tabs { css, role }
import ./player {
  choose_room, click_floor, fates, laptop, open_cafe, open_room, play, room_name, serve_last_room,
  stars_of, stars_on_card, status, swing_with, tally, wait_for_calm,
}
import ./rules/level { Blow, Thump }
import ./rules/levels { first_order, in_the_shade, last_orders, tea_for_two }

with test_tabs

test "a perfect round earns three stars, and leads to the next room" {
  set_time_limit(120s)
  tab = open_cafe()
  swing_with(tab, 39)
  expect tab.texts(css(".verdict .met")) == ["Every cup served", "Within par", "Not a sip spilled"]
  expect tab.count(css(".verdict p")) == 0 and tab.count(css("nav .earned")) == 3
  tab.press("enter")
  expect room_name(tab) == "Tea for Two" and tally(tab) == ["0 of 2", "0 par 1", "0"]
}

test "the best score outlasts a worse round and a reload, which opens the next room" {
  set_time_limit(120s)
  tab = open_cafe()
  swing_with(tab, 39)
  tab.click("Try again")
  swing_with(tab, 45)
  expect tab.texts(css(".verdict .met")) == ["Every cup served", "Within par"]
  tab.reload()
  expect tab.is_visible(role(:button, "Room 1: First Order, 3 stars"))
  expect room_name(tab) == "Tea for Two"
}

test "a round that misses a goal saves only the stars that it earned" {
  set_time_limit(120s)
  tab = open_cafe()
  swing_with(tab, 10)
  swing_with(tab, 45)
  expect tab.texts(css(".verdict .met")) == ["Every cup served"]
  expect tab.is_visible(role(:button, "Room 1: First Order, 1 star"))
  tab.click("Try again")
  swing_with(tab, 45)
  tab.reload()
  expect tab.is_visible(role(:button, "Room 1: First Order, 2 stars"))
  expect tab.count(css("nav .earned")) == 2
}

test "Next room goes onward, even if an earlier room hasn't been served" {
  set_time_limit(120s)
  tab = open_room(tea_for_two)
  tab.click("Hint")
  swing_with(tab, 41)
  tab.click("Next room")
  expect room_name(tab) == "The Builder's Mug"
}

test "after Last Orders, Next room goes to the first room that hasn't been served" {
  set_time_limit(120s)
  tab = open_room(first_order, screen: laptop, after: [Thump(40, 42, 39)])
  choose_room(tab, last_orders)
  play(tab, [
    Thump.paired(Blow(51, 57, 29), Blow(85, 64, 19), 47),
    Thump.paired(Blow(43, 56, 49), Blow(81, 60, 38), -33),
  ])
  expect stars_on_card(tab) == 3
  tab.click("Next room")
  expect room_name(tab) == "Tea for Two"
}

test "two tabs that win different rooms at the same time both keep their stars" {
  set_time_limit(120s)
  (first, second) = (open_cafe(), open_cafe())
  first.type("Force", "39")
  choose_room(second, tea_for_two)
  second.click("Hint")
  second.type("Force", "41")
  for tab in [first, second] { tab.click("Swing") }
  wait_for_calm()

  first.reload()
  expect first.is_visible(role(:button, "Room 1: First Order, 3 stars"))
  expect first.is_visible(role(:button, "Room 2: Tea for Two, 3 stars"))
}

test "a cup that runs dry ends the round with no stars" {
  set_time_limit(120s)
  tab = open_cafe()
  swing_with(tab, 100)
  expect tab.is_visible("Not a drop left") and tally(tab)[2] == "5"
  expect tab.is_disabled("Swing") and tab.count(css("nav .earned")) == 0
  tab.click("Try again")
  expect tally(tab) == ["0 of 1", "0 par 1", "0"]
}

test "a pillar spares the served china while the mug is thumped home" {
  set_time_limit(120s)
  tab = open_room(in_the_shade)
  click_floor(tab, 100, 40)
  expect status(tab) == "The crane only reaches inside the striped tape."
  click_floor(tab, 30, 14)
  swing_with(tab, 21)
  expect tally(tab) == ["1 of 2", "1 par 2", "0"] and fates(tab) == ["served", "stays"]
  click_floor(tab, 36, 50)
  tab.type("Force", "66")
  expect fates(tab) == ["served", "on target"]
  swing_with(tab, 66)
  expect tally(tab) == ["2 of 2", "2 par 2", "0"]
  expect tab.is_visible(role(:button, "Room 5: In the Shade, 3 stars"))
}

test "serving the last room that's left adds up all the stars" {
  set_time_limit(120s)
  tab = open_cafe()
  serve_last_room(tab)
  expect tab.is_visible("Every room has had its tea. You have 29 of 42 stars.")
}

test "saved scores that make no sense count as none" {
  set_time_limit(120s)
  tab = open_cafe()
  tab.store(:local, "scores", each(`{"best":{"First Order":7}}`, "tea"))
  tab.reload()
  expect room_name(tab) == "First Order" and tab.count(css("nav .earned")) == 0
}

// This is just what the page saved when it had ten rooms.
const ten_rooms = `{"best":{"First Order":3,"Tea for Two":2,"The Builder's Mug":1,"Cross Purposes":3,"In the Shade":2,"Off the Wall":1,"The Kitchen Door":3,"The Oval Room":2,"The Bay Window":1,"Rush Hour":3}}`

test "a player who has served the first ten rooms keeps those stars, and begins at the eleventh" {
  set_time_limit(120s)
  tab = open_cafe()
  tab.store(:local, "scores", ten_rooms)
  tab.reload()
  expect room_name(tab) == "Heave Together"
  expect levels.all.map(room => stars_of(tab, room)) == [3, 2, 1, 3, 2, 1, 3, 2, 1, 3, 0, 0, 0, 0]
}
