import test_tabs { css }
import ../helpers { letters, marks, open_game, results, send_draft, spell, stones }

with test_tabs

test "the first herd's words are shown with their shapes" {
  tab = open_game()
  expect letters(tab, ".rivals") == "BOGJAWVEX"
  expect stones(tab, ".coat-plum") == ["V slanted", "E straight", "X slanted"]
}

test "a word's results show once it's sent, and only while it's the draft" {
  tab = open_game()
  spell(tab, "horn")
  expect results(tab) == []
  send_draft(tab)
  expected: List<Text> = ["Beaten, with N to spare", "Held on with W", "A tie isn't enough"]
  expect results(tab) == expected and letters(tab, ".rivals") == ".....W..."
  expect tab.is_visible("HORN beat 1 of the 3. Change it, and charge again.")

  spell(tab, "a")
  expect letters(tab, ".slots") == "A" and letters(tab, ".rivals") == "BOGJAWVEX"
  expect marks(tab, ".tried") == ["won", "lost", "tied"]
  tab.click(css(".tried button"))
  expect results(tab) == expected
}
