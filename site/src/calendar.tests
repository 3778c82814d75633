import test_tabs { css, open_blank_tab, wait }
import ./helpers { letters, open_game, open_game_at, spell, tries }

with test_tabs

// A test's clock starts at 09:00 UTC on March 1, when it's still February in Honolulu.
test "the daily herd follows the player's own date" {
  (zone, title, rivals, is_third_open) = each(
    ("Asia/Tokyo", "Daily 2027-03-01", "GNASHFRENZYTIMBER", true),
    ("Pacific/Honolulu", "Daily 2027-02-28", "CRASHMENACEBRAMBLE", false),
  )
  tab = open_blank_tab()
  tab.set_time_zone(zone)
  tab.visit("/?herd=daily")
  expect tab.is_visible(title) and letters(tab, ".rivals") == rivals
  tab.visit("/?herd=2027-03-03")
  expect tab.is_visible("Daily 2027-03-03") == is_third_open
}

test "the daily herd can be reached in mid-bout, survives a reload, and changes with the day" {
  tab = open_game()
  spell(tab, "horn")
  tab.press("enter")
  tab.click("Daily")
  today = letters(tab, ".rivals")
  expect tab.count(css(".slot")) == 5 and tab.count(css(".commentary")) == 0 and tries(tab) == []
  tab.reload()
  expect letters(tab, ".rivals") == today
  tab.close()
  wait(24h)
  expect letters(open_game_at("/?herd=daily"), ".rivals") != today
}
