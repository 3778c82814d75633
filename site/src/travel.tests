import test_tabs
import ./helpers { SavedRecord, letters, open_game_at, open_game_at_stop, spell, store_records }

with test_tabs

test "choosing the herd that's already on the stage leaves the word alone" {
  (address, button) = each(("/", "Trail"), ("/?herd=daily", "Daily"))
  tab = open_game_at(address)
  spell(tab, "ho1")
  tab.click(button)
  if button == "Trail" { tab.click("Herd 1, 0 of 3 stars") }
  expect letters(tab, ".slots") == "HOr" and tab.is_focused("Your word")
}

test "Next herd doesn't pass a stop whose stars another tab has erased" {
  tab = open_game_at_stop(3)
  store_records(tab, [("trail 1", SavedRecord { stars: 1 }), ("trail 3", SavedRecord { stars: 1 })])
  tab.click("Next herd")
  expect tab.is_visible("Herd 2 of 24") and tab.address() == "/?herd=2"
}
