import test_tabs { css }
import ../helpers { letters, marks, offered, open_game, open_game_at_stop, results, send_draft }
import ../helpers { spell, stars_in_reach, stars_won, stones, tries }

with test_tabs

test "the first herd's words are shown with their shapes" {
  tab = open_game()
  expect letters(tab, ".rivals") == "BOGJAWVEX"
  expect stones(tab, ".coat-plum") == ["V slanted", "E straight", "X slanted"]
}

test "a word's results show once it's sent, and only while it's the draft" {
  tab = open_game()
  spell(tab, "horn")
  expect results(tab) == []
  send_draft(tab)
  expected: List<Text> = ["Beaten, with N to spare", "Held on with W", "A tie isn't enough"]
  expect results(tab) == expected and letters(tab, ".rivals") == ".....W..."
  expect tab.is_visible("HORN beat 1 of the 3. Change it, and charge again.")

  spell(tab, "a")
  expect letters(tab, ".slots") == "A" and letters(tab, ".rivals") == "BOGJAWVEX"
  expect marks(tab, ".tried") == ["won", "lost", "tied"]
  tab.click(css(".tried button"))
  expect results(tab) == expected
}

test "hints cost stars, and lead shape by shape to words that win" {
  tab = open_game()
  tab.click("Hint")
  expect stones(tab, ".hints") == ["slanted"] and stones(tab, ".slots") == ["slanted"]
  expect stars_in_reach(tab) == 2
  tab.click("Hint")
  tab.reload()
  tab.click("Hint")
  expect stones(tab, ".slots") == ["slanted", "round", "straight"] and not tab.is_visible("Hint")

  tab.press("escape")
  tab.click(css(".hints button"))
  tab.press("enter")
  send_draft(tab)
  expect tab.is_visible("ACE outlasts the whole herd!")
  expect stars_won(tab) == 1
}

test "each Enter on Hint takes one hint, and the last gives the slots the focus" {
  tab = open_game_at_stop(4)
  tab.focus("Hint")
  for _ in 0..3 { tab.press("enter") }
  expect stones(tab, ".hints") == ["round", "straight", "slanted"] and tab.is_focused("Hint")
  expect tries(tab) == [] and stars_in_reach(tab) == 1
  tab.press("enter")
  expect stones(tab, ".hints") == ["round", "straight", "slanted", "round"]
  expect tab.is_focused("Your word") and tries(tab) == [] and not tab.is_visible("Skip")
}

test "the slots get the focus after a click or a tap on Hint, or a letter that's typed there" {
  tab = open_game_at_stop(4)
  tab.click("Hint")
  expect tab.is_focused("Your word")
  tab.tap("Hint")
  expect tab.is_focused("Your word")
  tab.press_in("Hint", "space")
  expect tab.is_focused("Hint")
  spell(tab, "d")
  expect tab.is_focused("Your word") and letters(tab, ".slots") == "rssD"
}

test "Enter sends a word that was clicked while Hint had the focus" {
  tab = open_game_at_stop(4)
  tab.press_in("Hint", "enter")
  tab.click(offered("BAD"))
  tab.press("enter")
  expect tab.is_visible("BAD charges MANE!") and stones(tab, ".hints") == ["round"]
}
