import test_tabs { BrowserTab, css, open_tab }

// Opens the game at a low frame rate, since a test has to paint every frame that it waits through.
pub fn open_game() -> BrowserTab {
  tab = open_tab("/")
  tab.set_frame_rate(4)
  tab
}

pub fn spell(tab: BrowserTab, keys: Str) {
  for key in keys.chars { tab.press("{key}") }
}

// The tiles inside an element, as a screen reader gives them.
pub fn tiles(tab: BrowserTab, selector: Str) -> List<Text> { tab.texts(css("{selector} .tile")) }

// The letters on those tiles, with a blank stone as the first letter of its shape's name, and a
// fallen letter as a dot.
pub fn letters(tab: BrowserTab, selector: Str) -> Text {
  tiles(tab, selector).map(tile => if tile.ends_with("out") { "." } else { tile[..1] }).join("")
}

// Types a word, sends it, and skips its bouts.
pub fn send(tab: BrowserTab, word: Str) {
  spell(tab, word)
  tab.press("enter")
  tab.click("Skip")
}
