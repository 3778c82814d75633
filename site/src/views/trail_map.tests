import test_tabs { css }
import ../helpers { SavedRecord, letters, open_game, open_game_at_stop, send, send_draft, spell }
import ../helpers { stars_in_reach, stones, tries }

with test_tabs

test "the map shows the stars, and opens only as far as the first unbeaten herd" {
  tab = open_game()
  send(tab, "horn")
  send(tab, "able")
  tab.click("Trail")
  expect tab.is_visible("2 of 72 stars")
  expect tab.is_disabled("Herd 3, 0 of 3 stars")
  tab.click("Herd 2, 0 of 3 stars")
  expect letters(tab, ".rivals") == "FOGKEGJOLT" and tab.is_visible("Herd 2 of 24")
  expect tab.is_focused("Your word")
  tab.click("Trail")
  tab.click("Herd 1, 2 of 3 stars")
  tab.reload()
  expect tab.is_visible("ABLE outlasts the whole herd!")
}

test "typing while the map is open leaves the word alone" {
  tab = open_game()
  spell(tab, "ho")
  tab.click("Trail")
  spell(tab, "r")
  tab.press("escape")
  expect letters(tab, ".slots") == "HO"
}

test "a winning word that's saved without stars opens nothing until it's sent again" {
  tab = open_game_at_stop(1, record: SavedRecord { tried: ["ACE"] })
  expect letters(tab, ".slots") == "ACE" and not tab.is_visible("Next herd")
  send_draft(tab)
  tab.click("Next herd")
  expect tab.is_visible("Herd 2 of 24")
}

test "the last herd ends the trail" {
  tab = open_game_at_stop(24)
  expect tab.is_visible("Starfall Ridge") and letters(tab, ".rivals") == "TYPHOONWHIRLERINFERNO"
  send(tab, "jigsaw")
  expect tab.has_text(css(".victory"), "the end of the trail, with 26 of 72 stars")
  others = "GLOOMY, HEYDAY, PLUCKY, SHRUNK, SLOGAN, STOCKY, STORMY, THORAX, THORNY, THROWN"
  expect tab.has_text(css(".victory"), "Others include {others}.")
  tab.click("On to the daily herd")
  expect tab.has_text(css(".whereabouts"), "Daily 20") and tab.address() == "/?herd=daily"
}

test "a charge and a hint count against the herd that's on the stage, and no other" {
  tab = open_game_at_stop(2)
  tab.click("Hint")
  tab.click("Daily")
  expect stones(tab, ".hints").size == 0 and stars_in_reach(tab) == 3
  send(tab, "horn")
  expect tries(tab) == ["HORN"]
  tab.click("Trail")
  tab.click("Herd 2, 0 of 3 stars")
  expect stones(tab, ".hints").size == 1 and tries(tab) == []
  tab.click("Trail")
  tab.click("Herd 1, 1 of 3 stars")
  expect tries(tab) == []
}

test "the map shows a victory only once its charge has played, and keeps it through a replay" {
  tab = open_game()
  spell(tab, "able")
  tab.press("enter")
  tab.click("Trail")
  expect tab.is_visible("0 of 72 stars") and tab.is_disabled("Herd 2, 0 of 3 stars")
  tab.click("Close")
  tab.click("Skip")
  tab.click("Watch the bout against BOG again")
  expect tab.is_visible("ABLE charges BOG!")
  tab.click("Trail")
  expect tab.is_visible("3 of 72 stars") and tab.is_enabled("Herd 2, 0 of 3 stars")
}
