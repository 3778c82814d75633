import test_tabs { css }
import ../helpers { SavedRecord, advice, is_sparring, letters, offered_words, open_game }
import ../helpers { open_game_at, open_game_at_stop, results, send, send_draft, shows_price, spell }
import ../helpers { stars_in_reach, stars_won, stones, store_save, stored_save, tries }

with test_tabs

test "sparring is free at the first herd, shows how any draft would fare, and sends nothing" {
  tab = open_game()
  expect not shows_price(tab) and not is_sparring(tab)
  tab.click("Spar")
  expect is_sparring(tab) and stars_in_reach(tab) == 3 and results(tab) == []
  spell(tab, "3")
  expect results(tab)
    == ["Would win, with 1 to spare", "Would lose, with 1 standing", "Would lose, with 2 standing"]
  expect not advice(tab).starts_with("These shapes")
  spell(tab, "22")
  expect results(tab)
    == ["Would win, with 3 to spare", "Would win, with 2 to spare", "Would win, with 1 to spare"]
  expect advice(tab) == "These shapes would beat the whole herd. 66 listed words fit."
  tab.press("escape")
  spell(tab, "xqz")
  expect results(tab) == ["Would win, with 3 to spare", "Would tie", "Would tie"]

  tab.press("escape")
  spell(tab, "ace")
  expect advice(tab)
    == "These shapes would beat the whole herd. That word is on the list. Ready when you are."
  expect tab.count(css(".victory")) == 0 and tries(tab) == [] and stored_save(tab) is none
  expect not tab.is_visible("Watch the bout against BOG again")
  expect open_game_at("/?herd=2").is_visible("Herd 1 of 24")
  send_draft(tab)
  expect tab.is_visible("ACE outlasts the whole herd!") and stars_in_reach(tab) == 3
}

test "from the fourth herd on, sparring shows nothing until its price is paid, just once" {
  tab = open_game_at_stop(3)
  tab.click("Spar")
  send(tab, "afar")
  tab.click("Next herd")
  expect not is_sparring(tab) and shows_price(tab) and stars_in_reach(tab) == 3
  spell(tab, "be")
  expect results(tab) == [] and letters(tab, ".rivals") == "MANELASHFIST"
  tab.click("Spar")
  expect stars_in_reach(tab) == 2 and not shows_price(tab)
  expect results(tab) == ["Would tie", "Would lose, with 2 standing", "Would tie"]
  expect letters(tab, ".coat-slate") == "..SH"

  tab.reload()
  expect not is_sparring(tab) and not shows_price(tab) and stars_in_reach(tab) == 2
  for _ in 0..3 { tab.click("Spar") }
  send(tab, "bead")
  expect stars_won(tab) == 2
}

test "a sent word keeps its own results, and the limit's notice replaces the advice" {
  tab = open_game_at_stop(4, record: SavedRecord { tried: ["HORN"] })
  expect stars_in_reach(tab) == 2
  tab.click("Spar")
  expect stars_in_reach(tab) == 1
  expect results(tab)
    == ["Beaten, with ORN to spare", "Held on with SH", "Beaten, with RN to spare"]

  tab.press("escape")
  spell(tab, "bea1")
  sparred = results(tab)
  expect sparred
    == ["Would win, with 2 to spare", "Would win, with 1 to spare", "Would win, with 2 to spare"]
  expect offered_words(tab) == ["BEAD", "BEAR"]
  spell(tab, "s")
  expect advice(tab) == "Only 4 letters fit here." and results(tab) == sparred
}

test "shapes that no word has can win in sparring, and turning it off leaves them there" {
  tab = open_game_at_stop(10)
  tab.click("Spar")
  spell(tab, "32333")
  expect results(tab)
    == ["Would win, with 4 to spare", "Would win, with 2 to spare", "Would win, with 1 to spare"]
  unlisted = "No listed word of up to 5 letters begins like that."
  expect advice(tab) == "These shapes would beat the whole herd. {unlisted}"
  expect tab.is_disabled("Charge!")
  tab.click("Spar")
  expect results(tab) == []
    and advice(tab) == unlisted
    and letters(tab, ".rivals") == "BRAWNSTOMPIVORY"
  expect stones(tab, ".slots") == ["slanted", "straight", "slanted", "slanted", "slanted"]
}

test "paying at a daily herd dates the address, and the copied result owns up to it" {
  tab = open_game_at("/?herd=daily")
  tab.click("Spar")
  expect tab.address() == "/?herd=2027-03-01"
  tab.click("Hint")
  expect is_sparring(tab) and results(tab).size == 3
  tab.press("escape")
  send(tab, "beach")
  tab.click("Copy result")
  expect tab.copied()?.lines() == [
    "Locking Horns: Daily 2027-03-01 ⭐",
    "🟩🟩🟩",
    "with 1 hint",
    "with sparring",
    "https://page.test/?herd=2027-03-01",
  ]
}

test "sparring at a herd that's beaten costs nothing, and isn't in the copied result" {
  tab = open_game_at("/?herd=daily")
  send(tab, "beach")
  tab.click("Daily")
  expect not shows_price(tab)
  tab.click("Spar")
  expect is_sparring(tab) and stars_in_reach(tab) == 3 and tab.address() == "/?herd=daily"
  tab.click("Copy result")
  expect tab.copied()
    == "Locking Horns: Daily 2027-03-01 ⭐⭐⭐\n🟩🟩🟩\nhttps://page.test/?herd=2027-03-01"
}

test "sparring can't be switched during a charge, gives none of it away, and stays on after it" {
  tab = open_game()
  spell(tab, "horn")
  tab.click("Spar")
  tab.press("enter")
  expect tab.is_visible("HORN charges BOG!") and tab.is_disabled("Spar")
  expect results(tab) == [] and letters(tab, ".rivals") == "BOGJAWVEX"
  tab.click("Skip")
  expect results(tab) == ["Beaten, with N to spare", "Held on with W", "A tie isn't enough"]
  tab.press("backspace")
  expect is_sparring(tab) and results(tab)[0] == "Would lose, with 1 standing"
}

test "only a move to another herd turns sparring off, even if the player comes straight back" {
  tab = open_game_at("/?herd=daily")
  tab.click("Spar")
  tab.click("Daily")
  expect is_sparring(tab)
  tab.click("Trail")
  tab.click("Herd 1, 0 of 3 stars")
  expect not is_sparring(tab)
  tab.click("Daily")
  expect not is_sparring(tab) and not shows_price(tab) and stars_in_reach(tab) == 2
}

test "Spar leaves the notice and the pause of a word that's cut short" {
  tab = open_game()
  spell(tab, "horned")
  tab.click("Spar")
  tab.press("enter")
  expect advice(tab) == "Only 4 letters fit here." and is_sparring(tab)
  tab.press("enter")
  expect tab.is_visible("HORN charges BOG!")
}

test "two tabs that spar at one herd pay once, and neither spars once the payment is gone" {
  (first, second) = (open_game_at("/?herd=daily"), open_game_at("/?herd=daily"))
  spell(first, "be")
  second.click("Spar")
  expect not is_sparring(first) and not shows_price(first) and results(first) == []
  first.click("Spar")
  expect results(first).size == 3 and stars_in_reach(first) == 2 and stars_in_reach(second) == 2

  store_save(first, none)
  expect not is_sparring(first) and shows_price(first) and results(first) == []
  first.click("Spar")
  expect results(first).size == 3 and stars_in_reach(first) == 2
}

test "sparring has its price even when nothing can be saved" {
  tab = open_game_at("/?herd=daily")
  tab.set_storage_full(true)
  tab.click("Spar")
  spell(tab, "beach")
  expect results(tab).size == 3
  send_draft(tab)
  expect stars_won(tab) == 2
}
