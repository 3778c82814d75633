import test_tabs
import ./helpers { letters, open_game, open_game_at_stop, send, spell, stars_in_reach, stars_won }
import ./helpers { stones, tries }

with test_tabs

// Each way of putting a bout on the stage has to hold the progress still.
test "what another tab wins is shown only once the bout has left the stage" {
  tab = open_game()
  send(tab, "horn")
  tab.click(each("Watch the bout against BOG again", "Step through the bout against BOG"))
  expect stars_in_reach(tab) == 2
  send(open_game(), "able")
  expect tries(tab) == ["HORN"]
  tab.press("escape")
  expect tries(tab) == ["HORN", "ABLE"]
}

test "a charge and a hint count against the herd that's on the stage, and no other" {
  tab = open_game_at_stop(2)
  tab.click("Hint")
  tab.click("Daily")
  expect stones(tab, ".hints").size == 0 and stars_in_reach(tab) == 3
  send(tab, "horn")
  expect tries(tab) == ["HORN"]
  tab.click("Trail")
  tab.click("Herd 2, 0 of 3 stars")
  expect stones(tab, ".hints").size == 1 and tries(tab) == []
  tab.click("Trail")
  tab.click("Herd 1, 1 of 3 stars")
  expect tries(tab) == []
}

test "a miss costs a star once it has played out, and a reload doesn't dodge it" {
  tab = open_game()
  spell(tab, "horn")
  tab.press("enter")
  expect stars_in_reach(tab) == 3
  tab.reload()
  expect stars_in_reach(tab) == 2 and letters(tab, ".slots") == "HORN"
  send(tab, "able")
  expect stars_won(tab) == 2
}
