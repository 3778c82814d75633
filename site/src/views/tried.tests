import test_tabs { css }
import ../helpers { open_game, spell, tries }

with test_tabs

test "there's no list of sent words until one has played out, or at another herd" {
  tab = open_game()
  spell(tab, "horn")
  tab.press("enter")
  expect tab.count(css(".tried")) == 0
  tab.click("Skip")
  expect tab.count(css(".tried")) == 1 and tries(tab) == ["HORN"]
  tab.click("Daily")
  expect tab.count(css(".tried")) == 0
}
