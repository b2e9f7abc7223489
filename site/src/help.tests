import test_tabs { css }
import ./player { open_cafe }

with test_tabs

test "the guide explains two weights, and lists their keys" {
  tab = open_cafe()
  tab.click("How to play")
  for words in ["Letting go doesn't swing here", "Gap slider", "one thump", "under the second"] {
    expect tab.has_text(css(".guide"), words)
  }

  for label in ["Change weights", "Toward left first", "Toward right first"] {
    expect tab.is_visible(label)
  }
}

test "the guide explains Take back, with what it doesn't put back, and lists its key" {
  tab = open_cafe()
  tab.click("How to play")
  for words in ["Take back, or U", "no longer counts against par", "Spilled tea stays spilled"] {
    expect tab.has_text(css(".guide"), words)
  }

  expect tab.has_text(css(".guide .shortcuts"), "Take back")
}
