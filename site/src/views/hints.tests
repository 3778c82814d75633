import test_tabs { css }
import ../helpers { letters, offered, open_game, open_game_at_stop, send_draft, spell }
import ../helpers { stars_in_reach, stars_won, stones, tries }

with test_tabs

test "hints cost stars, and lead shape by shape to words that win" {
  tab = open_game()
  tab.click("Hint")
  expect stones(tab, ".hints") == ["slanted"] and stones(tab, ".slots") == ["slanted"]
  expect stars_in_reach(tab) == 2
  tab.click("Hint")
  tab.reload()
  tab.click("Hint")
  expect stones(tab, ".slots") == ["slanted", "round", "straight"] and not tab.is_visible("Hint")

  tab.press("escape")
  tab.click(css(".hints button"))
  tab.press("enter")
  send_draft(tab)
  expect tab.is_visible("ACE outlasts the whole herd!")
  expect stars_won(tab) == 1
}

test "each Enter on Hint takes one hint, and the last gives the slots the focus" {
  tab = open_game_at_stop(4)
  tab.focus("Hint")
  for _ in 0..3 { tab.press("enter") }
  expect stones(tab, ".hints") == ["round", "straight", "slanted"] and tab.is_focused("Hint")
  expect tries(tab) == [] and stars_in_reach(tab) == 1
  tab.press("enter")
  expect stones(tab, ".hints") == ["round", "straight", "slanted", "round"]
  expect tab.is_focused("Your word") and tries(tab) == [] and not tab.is_visible("Skip")
}

test "the slots get the focus after a click or a tap on Hint, or a letter that's typed there" {
  tab = open_game_at_stop(4)
  tab.click("Hint")
  expect tab.is_focused("Your word")
  tab.tap("Hint")
  expect tab.is_focused("Your word")
  tab.press_in("Hint", "space")
  expect tab.is_focused("Hint")
  spell(tab, "d")
  expect tab.is_focused("Your word") and letters(tab, ".slots") == "rssD"
}

test "Enter sends a word that was clicked while Hint had the focus" {
  tab = open_game_at_stop(4)
  tab.press_in("Hint", "enter")
  tab.click(offered("BAD"))
  tab.press("enter")
  expect tab.is_visible("BAD charges MANE!") and stones(tab, ".hints") == ["round"]
}
