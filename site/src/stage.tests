// These read the picture back.
import test_tabs { TestColor, wait }
import ./colors { difference, doily_gold, plaster, target_green, white }
import ./paint/chalk
import ./player { choose_room, click_floor, color_at, has_cup_at, open_cafe, open_room, swing_with }
import ./rules/helpers { forecast_for }
import ./rules/level { Thump }
import ./rules/levels { cross_purposes, first_order, kitchen_door }
import ./rules/round { Round }
import ./rules/vector { Vector }

with test_tabs

test "a cup is drawn where it stands, and hops to where the forecast was drawn" {
  set_time_limit(120s)
  tab = open_cafe()
  expect has_cup_at(tab, 64.0, 42.0)
  expect color_at(tab, 75.0, 42.0) == white
  swing_with(tab, 27)
  expect has_cup_at(tab, 75.0, 42.0)
  expect not has_cup_at(tab, 64.0, 42.0)
}

test "the forecast turns green on a saucer" {
  tab = open_cafe()
  expect color_at(tab, 86.0, 42.0) != target_green
  tab.type("Force", "39")
  expect color_at(tab, 86.0, 42.0) == target_green
}

test "a board has a brighter and plainly different shade for each kind, which the legend shows" {
  tab = open_cafe()
  var seen = List<TestColor>()

  // These are the colors that order_slip.css gives the legend.
  for (force, r, g, b) in [
    ("10", 0x43, 0x37, 0x4a), ("15", 0xb0, 0x53, 0x7d), ("24", 0x64, 0xa3, 0xa9),
    ("40", 0xe9, 0xc4, 0x68),
  ] {
    tab.type("Force", force)
    wood = color_at(tab, 52.0, 58.0)  // This is twenty cells from the mark.
    expect seen.all(darker => wood.g > darker.g + 15 and difference(wood, darker) > 150)
    expect difference(wood, TestColor { r, g, b }) < 20
    seen.push(wood)
  }
}

test "each board is painted with its own shade, which follows the mark" {
  set_time_limit(120s)
  tab = open_cafe()
  places = List.filled_by(14, index => Vector(10.5 + 8.0 * F64(index), 62.0))

  // A thump on the cup would be refused, so this leaves the boards bare.
  click_floor(tab, 64, 42)
  bare = places.map(place => color_at(tab, place.x, place.y))
  for column in [40, 100] {
    click_floor(tab, column, 42)
    foreseen = forecast_for(Round(first_order), Thump(column, 42, 27))
    for index, place in places {
      tint = chalk.tint_at(foreseen.jolts, place)
      shaded = F64(bare[index].g) * (1.0 - tint.opacity) + F64(tint.green) * tint.opacity
      expect F64(color_at(tab, place.x, place.y).g).is_near(shaded, 4.0)
    }
  }
}

test "a ripple is seen to reach the near boards before the far ones" {
  set_time_limit(120s)
  tab = open_cafe()
  tab.click("Swing")
  near = color_at(tab, 52.0, 58.0)
  far = color_at(tab, 110.0, 58.0)
  expect color_at(tab, 52.0, 58.0) != near
  expect color_at(tab, 110.0, 58.0) == far
  wait(200ms)
  expect color_at(tab, 110.0, 58.0) != far
}

test "a spilled sip stains the floor until the round is started over" {
  set_time_limit(120s)
  tab = open_cafe()
  swing_with(tab, 50)
  expect color_at(tab, 91.0, 37.0).g < 100
  tab.click("Start over")
  tab.type("Force", "50")
  expect color_at(tab, 91.0, 37.0).g > 150
}

test "the kitchen gets its own wall, which doesn't hide its doorway" {
  tab = open_cafe()
  expect color_at(tab, 54.0, 62.0) != plaster
  choose_room(tab, kitchen_door)
  expect color_at(tab, 54.0, 62.0) == plaster
  expect color_at(tab, 55.0, 42.0).b < 150
}

test "only a saucer that has its cup gets a golden doily" {
  set_time_limit(120s)
  tab = open_room(cross_purposes)
  tab.click("Hint")
  swing_with(tab, 17)
  expect color_at(tab, 57.0, 56.0) == doily_gold and color_at(tab, 61.0, 24.0) != doily_gold
}
