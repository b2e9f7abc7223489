import test_tabs { BrowserTab, css, role, wait }
import ./player { open_cafe }

with test_tabs

const title = role(:heading, "How to play")
const back = role(:button, "Back to the café")

// The guide scrolls, so what's in the window may still be hidden beyond the guide's edge.
fn is_in_view(tab: BrowserTab, target: Str, window_height: Int) -> Bool {
  wait(400ms)
  (guide, box) = (tab.bounding_box(css(".guide")), tab.bounding_box(target))
  max(guide.y, 0.0) <= box.y
    and box.y + box.height <= min(guide.y + guide.height, F64(window_height))
}

test "on a short screen, the guide opens at its title, and its button can be reached" {
  set_time_limit(120s)
  (width, height) = each((800, 380), (640, 360))
  tab = open_cafe()
  tab.resize(width, height)
  tab.click("How to play")
  expect is_in_view(tab, title, height) and not is_in_view(tab, back, height)

  is_by_keys = each(true, false)
  if is_by_keys { tab.press("tab") } else { tab.scroll_by(css(".guide"), 0.0, 2000.0) }
  expect is_in_view(tab, back, height)
  if is_by_keys { tab.press("enter") } else { tab.click(back) }
  expect not tab.is_visible(role(:dialog))
}

test "in a window of any size, the guide opens at its title, wherever it was last left" {
  set_time_limit(120s)
  tab = open_cafe()
  width = each(280, 390, 640, 1280)
  for height in [160, 240, 320, 480, 640, 900] {
    tab.resize(width, height)
    tab.press_in(role(:button, "How to play"), "enter")
    expect is_in_view(tab, title, height)
    tab.press_in(back, "enter")
  }
}

test "the guide explains two weights, and lists their keys" {
  tab = open_cafe()
  tab.click("How to play")
  for words in ["Letting go doesn't swing here", "Gap slider", "one thump", "under the second"] {
    expect tab.has_text(css(".guide"), words)
  }

  for label in ["Change weights", "Toward left first", "Toward right first"] {
    expect tab.is_visible(label)
  }
}

test "the guide explains Take back, with what it doesn't put back, and lists its key" {
  tab = open_cafe()
  tab.click("How to play")
  for words in ["Take back, or U", "no longer counts against par", "Spilled tea stays spilled"] {
    expect tab.has_text(css(".guide"), words)
  }

  expect tab.has_text(css(".guide .shortcuts"), "Take back")
}
