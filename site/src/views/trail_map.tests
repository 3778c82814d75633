import test_tabs
import ../helpers { letters, open_game, send, spell }

with test_tabs

test "the map shows the stars, and opens only as far as the first unbeaten herd" {
  tab = open_game()
  send(tab, "horn")
  send(tab, "able")
  tab.click("Trail")
  expect tab.is_visible("2 of 72 stars")
  expect tab.is_disabled("Herd 3, 0 of 3 stars")
  tab.click("Herd 2, 0 of 3 stars")
  expect letters(tab, ".rivals") == "FOGKEGJOLT" and tab.is_visible("Herd 2 of 24")
  expect tab.is_focused("Your word")
  tab.click("Trail")
  tab.click("Herd 1, 2 of 3 stars")
  tab.reload()
  expect tab.is_visible("ABLE outlasts the whole herd!")
}

test "typing while the map is open leaves the word alone" {
  tab = open_game()
  spell(tab, "ho")
  tab.click("Trail")
  spell(tab, "r")
  tab.press("escape")
  expect letters(tab, ".slots") == "HO"
}

test "the map shows a victory only once its charge has played, and keeps it through a replay" {
  tab = open_game()
  spell(tab, "able")
  tab.press("enter")
  tab.click("Trail")
  expect tab.is_visible("0 of 72 stars") and tab.is_disabled("Herd 2, 0 of 3 stars")
  tab.click("Close")
  tab.click("Skip")
  tab.click("Watch the bout against BOG again")
  expect tab.is_visible("ABLE charges BOG!")
  tab.click("Trail")
  expect tab.is_visible("3 of 72 stars") and tab.is_enabled("Herd 2, 0 of 3 stars")
}
