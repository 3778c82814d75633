import test_tabs { css, open_blank_tab, wait }
import ../helpers { SavedRecord, letters, marks, open_game, open_game_at, open_game_at_stop, send }
import ../helpers { send_draft, spell, stars_in_reach, stones, store_records, tries }

with test_tabs

test "the map shows the stars, and opens only as far as the first unbeaten herd" {
  tab = open_game()
  send(tab, "horn")
  send(tab, "able")
  tab.click("Trail")
  expect tab.is_visible("2 of 72 stars")
  expect tab.is_disabled("Herd 3, 0 of 3 stars")
  tab.click("Herd 2, 0 of 3 stars")
  expect letters(tab, ".rivals") == "FOGKEGJOLT" and tab.is_visible("Herd 2 of 24")
  expect tab.is_focused("Your word")
  tab.click("Trail")
  tab.click("Herd 1, 2 of 3 stars")
  tab.reload()
  expect tab.is_visible("ABLE outlasts the whole herd!")
}

test "typing while the map is open leaves the word alone" {
  tab = open_game()
  spell(tab, "ho")
  tab.click("Trail")
  spell(tab, "r")
  tab.press("escape")
  expect letters(tab, ".slots") == "HO"
}

test "choosing the herd that's already on the stage leaves the word alone" {
  (address, button) = each(("/", "Trail"), ("/?herd=daily", "Daily"))
  tab = open_game_at(address)
  spell(tab, "ho1")
  tab.click(button)
  if button == "Trail" { tab.click("Herd 1, 0 of 3 stars") }
  expect letters(tab, ".slots") == "HOr" and tab.is_focused("Your word")
}

test "an address can't skip ahead on the trail" {
  for address in ["/?herd=9", "/?herd=0", "/?herd=junk"] {
    expect open_game_at(address).is_visible("Herd 1 of 24")
  }
}

test "an address leads to an open stop, or else to the furthest one" {
  _ = open_game_at_stop(3)
  expect open_game_at("/?herd=2").is_visible("Herd 2 of 24")
  expect open_game_at("/?herd=4").is_visible("Herd 3 of 24")
}

test "once a word is sent, the address names its herd, however the player came there" {
  set_time_limit(2m)
  (asked, named) = each(
    ("/", "/?herd=3"),
    ("/?herd=junk", "/?herd=3"),
    ("/?herd=9", "/?herd=3"),
    ("/?herd=2", "/?herd=2"),
    ("/?herd=daily", "/?herd=2027-03-01"),
    ("/?herd=2027-02-28", "/?herd=2027-02-28"),
  )
  tab = open_game_at_stop(3)
  tab.visit(asked)
  send(tab, "horn")
  expect tab.address() == named
}

test "a hint puts a daily herd's date in the address, and leaves the trail's address alone" {
  (asked, named) = each(("/?herd=daily", "/?herd=2027-03-01"), ("/", "/"))
  tab = open_game_at(asked)
  tab.click("Hint")
  expect tab.address() == named
  tab.reload()
  expect stones(tab, ".hints").size == 1
}

test "a date opens its herd until two days ahead, and otherwise the furthest open stop" {
  tab = open_game()
  for (day, rivals) in [
    ("2027-02-28", "CRASHMENACEBRAMBLE"),
    ("2027-03-03", "MIGHTYCRUNCHTORRENT"),
    ("2027-03-04", "BOGJAWVEX"),
    ("2027-02-30", "BOGJAWVEX"),
  ] {
    tab.visit("/?herd={day}")
    expect letters(tab, ".rivals") == rivals
  }

  further = open_game_at_stop(3)
  further.visit("/?herd=2027-03-04")
  expect further.is_visible("Herd 3 of 24")
}

test "a reload in the middle of a winning charge comes back to that victory" {
  tab = open_game()
  spell(tab, "able")
  tab.press("enter")
  tab.reload()
  expect tab.is_visible("ABLE outlasts the whole herd!")
}

test "a winning word that's saved without stars opens nothing until it's sent again" {
  tab = open_game_at_stop(1, record: SavedRecord { tried: ["ACE"] })
  expect letters(tab, ".slots") == "ACE" and not tab.is_visible("Next herd")
  send_draft(tab)
  tab.click("Next herd")
  expect tab.is_visible("Herd 2 of 24")
}

test "Next herd doesn't pass a stop whose stars another tab has erased" {
  tab = open_game_at_stop(3)
  store_records(tab, [("trail 1", SavedRecord { stars: 1 }), ("trail 3", SavedRecord { stars: 1 })])
  tab.click("Next herd")
  expect tab.is_visible("Herd 2 of 24") and tab.address() == "/?herd=2"
}

test "the daily herd can be reached in mid-bout, survives a reload, and changes with the day" {
  tab = open_game()
  spell(tab, "horn")
  tab.press("enter")
  tab.click("Daily")
  today = letters(tab, ".rivals")
  expect tab.count(css(".slot")) == 5 and tab.count(css(".commentary")) == 0 and tries(tab) == []
  tab.reload()
  expect letters(tab, ".rivals") == today
  tab.close()
  wait(24h)
  expect letters(open_game_at("/?herd=daily"), ".rivals") != today
}

test "an unfinished daily herd is still at its address the next day, and Daily moves on" {
  tab = open_game_at("/?herd=daily")
  expect letters(tab, ".rivals") == "GNASHFRENZYTIMBER" and tab.address() == "/?herd=daily"
  send(tab, "horn")
  expect marks(tab, ".tried") == ["lost", "lost", "lost"] and tab.address() == "/?herd=2027-03-01"
  tab.close()
  wait(24h)

  later = open_game_at("/?herd=2027-03-01")
  later.click("Clear")
  expect letters(later, ".rivals") == "GNASHFRENZYTIMBER"
  expect tries(later) == ["HORN"] and stars_in_reach(later) == 2
  later.click("Daily")
  expect letters(later, ".rivals") == "BLASTCLOBBERGRUMBLE" and tries(later) == []
  expect later.address() == "/?herd=daily"
}

// A test's clock starts at 09:00 UTC on March 1, when it's still February in Honolulu.
test "the daily herd follows the player's own date" {
  (zone, title, rivals, is_third_open) = each(
    ("Asia/Tokyo", "Daily 2027-03-01", "GNASHFRENZYTIMBER", true),
    ("Pacific/Honolulu", "Daily 2027-02-28", "CRASHMENACEBRAMBLE", false),
  )
  tab = open_blank_tab()
  tab.set_time_zone(zone)
  tab.visit("/?herd=daily")
  expect tab.is_visible(title) and letters(tab, ".rivals") == rivals
  tab.visit("/?herd=2027-03-03")
  expect tab.is_visible("Daily 2027-03-03") == is_third_open
}

test "the last herd ends the trail" {
  tab = open_game_at_stop(24)
  expect tab.is_visible("Starfall Ridge") and letters(tab, ".rivals") == "TYPHOONWHIRLERINFERNO"
  send(tab, "jigsaw")
  expect tab.has_text(css(".victory"), "the end of the trail, with 26 of 72 stars")
  others = "GLOOMY, HEYDAY, PLUCKY, SHRUNK, SLOGAN, STOCKY, STORMY, THORAX, THORNY, THROWN"
  expect tab.has_text(css(".victory"), "Others include {others}.")
  tab.click("On to the daily herd")
  expect tab.has_text(css(".whereabouts"), "Daily 20") and tab.address() == "/?herd=daily"
}

test "a charge and a hint count against the herd that's on the stage, and no other" {
  tab = open_game_at_stop(2)
  tab.click("Hint")
  tab.click("Daily")
  expect stones(tab, ".hints").size == 0 and stars_in_reach(tab) == 3
  send(tab, "horn")
  expect tries(tab) == ["HORN"]
  tab.click("Trail")
  tab.click("Herd 2, 0 of 3 stars")
  expect stones(tab, ".hints").size == 1 and tries(tab) == []
  tab.click("Trail")
  tab.click("Herd 1, 1 of 3 stars")
  expect tries(tab) == []
}

test "the map shows a victory only once its charge has played, and keeps it through a replay" {
  tab = open_game()
  spell(tab, "able")
  tab.press("enter")
  tab.click("Trail")
  expect tab.is_visible("0 of 72 stars") and tab.is_disabled("Herd 2, 0 of 3 stars")
  tab.click("Close")
  tab.click("Skip")
  tab.click("Watch the bout against BOG again")
  expect tab.is_visible("ABLE charges BOG!")
  tab.click("Trail")
  expect tab.is_visible("3 of 72 stars") and tab.is_enabled("Herd 2, 0 of 3 stars")
}
