import test_tabs { css, open_tab, wait }

with test_tabs

test "the first room has a wooden floor" {
  tab = open_tab("/")
  wood = tab.color_at(css("canvas"), 500.0, 450.0)
  expect wood.r > wood.g > wood.b
}

test "a swing of the right force serves the first cup" {
  tab = open_tab("/")
  tab.set_frame_rate(5)
  tab.type("Force", "39")
  tab.click("Swing")
  expect tab.is_visible("0 served") and tab.is_disabled("Swing")
  wait(4s)
  expect tab.is_visible("1 served")
}
