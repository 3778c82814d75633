import test_tabs { css }
import ../helpers { letters, marks, open_game, spell, tiles }

with test_tabs

test "the first herd's words are shown with their shapes" {
  tab = open_game()
  expect letters(tab, ".rivals") == "BOGJAWVEX"
  expect tiles(tab, ".coat-plum") == ["V slanted", "E straight", "X slanted"]
}

test "a word's results show once it's sent, and only while it's the draft" {
  tab = open_game()
  spell(tab, "horn")
  expect tab.count(css(".result")) == 0
  tab.press("enter")
  tab.click("Skip")
  results: List<Text> = ["Beaten, with N to spare", "Held on with W", "A tie isn't enough"]
  expect tab.texts(css(".result")) == results and letters(tab, ".rivals") == ".....W..."
  expect tab.is_visible("HORN beat 1 of the 3. Change it, and charge again.")

  spell(tab, "a")
  expect letters(tab, ".slots") == "A" and letters(tab, ".rivals") == "BOGJAWVEX"
  expect marks(tab, ".tried") == ["won", "lost", "tied"]
  tab.click(css(".tried button"))
  expect tab.texts(css(".result")) == results
}

test "hints cost stars, and lead shape by shape to words that win" {
  tab = open_game()
  tab.click("Hint")
  expect tiles(tab, ".hints") == ["slanted"] and tiles(tab, ".slots") == ["slanted"]
  expect tab.count(css(".stakes .star.lit")) == 2
  tab.click("Hint")
  tab.reload()
  tab.click("Hint")
  expect tiles(tab, ".slots") == ["slanted", "round", "straight"] and not tab.is_visible("Hint")

  tab.press("escape")
  tab.click(css(".hints button"))
  tab.press("enter")
  tab.press("enter")
  tab.click("Skip")
  expect tab.is_visible("ACE outlasts the whole herd!")
  expect tab.count(css(".victory .star.lit")) == 1
}

test "a save with more hints than the herd has shows just the ones that there are" {
  tab = open_game()
  tab.store(:local, "progress", `{"records":{"trail 1":{"hints":99}}}`)
  tab.reload()
  expect tiles(tab, ".hints") == ["slanted", "round", "straight"] and not tab.is_visible("Hint")
}
