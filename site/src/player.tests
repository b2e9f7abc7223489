// What a player does and sees, for the page tests.
import test_tabs { BrowserTab, css, open_tab, wait }

pub fn open_cafe() -> BrowserTab {
  tab = open_tab("/")
  tab.set_frame_rate(5)
  tab
}

// Waits for the weight to land and the floor to come to rest.
pub fn wait_for_calm() { wait(4s) }

pub fn swing_with(tab: BrowserTab, force: Int) {
  tab.type("Force", "{force}")
  tab.click("Swing")
  wait_for_calm()
}

// The cups served, the thumps and the sips spilled.
pub fn tally(tab: BrowserTab) -> List<Text> { tab.texts(css(".tally dd")) }
