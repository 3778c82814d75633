import test_tabs { css, wait }
import ../helpers { letters, open_game, open_game_at, open_game_at_stop, results, send, send_draft }
import ../helpers { spell, stars_in_reach, stars_won, tries }

with test_tabs

test "a word that beats all three wins three stars, and leads on to the next herd" {
  tab = open_game()
  send(tab, "able")
  expect tab.is_visible("ABLE outlasts the whole herd!") and stars_won(tab) == 3
  expect tab.has_text(css(".victory"), "557 of the 2,074 words")
  expect results(tab)
    == ["Beaten, with ABLE to spare", "Beaten, with LE to spare", "Beaten, with LE to spare"]
  tab.press("enter")
  expect letters(tab, ".rivals") == "FOGKEGJOLT" and letters(tab, ".slots") == ""
  expect tries(tab) == []
}

test "an added word wins, and is counted, like any other" {
  tab = open_game()
  send(tab, "seen")
  expect tab.is_visible("SEEN outlasts the whole herd!") and stars_won(tab) == 3
  expect results(tab)
    == ["Beaten, with N to spare", "Beaten, with EEN to spare", "Beaten, with EN to spare"]
  expect tab.has_text(css(".victory"), "557 of the 2,074 words within the limit can do it.")
}

test "more words can be tried after a win, at no cost" {
  tab = open_game()
  send(tab, "ace")
  send(tab, "horn")
  expect not tab.is_visible("ACE outlasts the whole herd!") and stars_in_reach(tab) == 3
  tab.click("Next herd")
  tab.reload()
  expect letters(tab, ".rivals") == "FOGKEGJOLT"
}

test "a word that begins with an earlier winner can be typed to its end" {
  tab = open_game()
  send(tab, "ace")
  spell(tab, "ace")
  expect tab.is_visible("ACE has already beaten the whole herd.")
  spell(tab, "s")
  send_draft(tab)
  expect tab.is_visible("ACES outlasts the whole herd!")
}

test "a daily result can be copied, with a link and without the word" {
  tab = open_game()
  tab.click("Daily")
  while tab.is_visible("Hint") { tab.click("Hint") }
  tab.press("enter")
  word = letters(tab, ".slots")
  send_draft(tab)
  tab.click("Copy result")
  copied = tab.copied() else panic("nothing was copied")
  expect copied.contains(" ⭐\n🟩🟩🟩\n")
    and copied.ends_with("/?herd=2027-03-01")
    and not copied.contains(word)
  tab.click("Back to the trail")
  expect tab.is_visible("Herd 1 of 24")
}

test "a copied result's link carries its date, even when the address doesn't" {
  tab = open_game_at("/?herd=daily")
  send(tab, "beach")
  expect stars_won(tab) == 3
  tab.click("Daily")
  expect tab.address() == "/?herd=daily"
  tab.click("Copy result")
  copied = tab.copied() else panic("nothing was copied")
  expect copied.starts_with("Locking Horns: Daily 2027-03-01 ⭐⭐⭐\n")
  expect copied.ends_with("/?herd=2027-03-01")
  tab.click("Trail")
  expect tab.is_visible("0 of 72 stars")
}

test "a result that's copied on a later day links to its own herd" {
  tab = open_game_at("/?herd=daily")
  send(tab, "beach")
  tab.close()
  wait(72h)
  later = open_game_at("/?from=friend&herd=2027-03-01#top")
  later.click("Copy result")
  expect later.copied()
    == "Locking Horns: Daily 2027-03-01 ⭐⭐⭐\n🟩🟩🟩\nhttps://page.test/?herd=2027-03-01"
}

test "the last herd ends the trail" {
  tab = open_game_at_stop(24)
  expect tab.is_visible("Starfall Ridge") and letters(tab, ".rivals") == "TYPHOONWHIRLERINFERNO"
  send(tab, "jigsaw")
  expect tab.has_text(css(".victory"), "the end of the trail, with 26 of 72 stars")
  others = "GLOOMY, HEYDAY, PLUCKY, SHRUNK, SLOGAN, STOCKY, STORMY, THORAX, THORNY, THROWN"
  expect tab.has_text(css(".victory"), "Others include {others}.")
  tab.click("On to the daily herd")
  expect tab.has_text(css(".whereabouts"), "Daily 20") and tab.address() == "/?herd=daily"
}
