import test_tabs { css, open_tab }

with test_tabs

test "the first room has a wooden floor" {
  tab = open_tab("/")
  wood = tab.color_at(css("canvas"), 500.0, 450.0)
  expect wood.r > wood.g > wood.b
}
