// A friend's herd, played through the page. rules/dare.tests has the rules for its name.
import test_tabs { css, wait }
import ./helpers { is_sparring, letters, open_game_at, open_game_at_stop, results, send }
import ./helpers { shows_price, spell, stars_in_reach, stars_won, stones, tries }

with test_tabs

test "a friend's herd plays like a daily one, and its link leads back to it on a later day" {
  set_time_limit(2m)
  tab = open_game_at("/?herd=PIZZA-TACO-CURRY")
  expect tab.is_visible("Fern Flats") and tab.is_visible("A friend's herd")
  expect letters(tab, ".rivals") == "PIZZATACOCURRY"
  expect tab.count(css(".slot")) == 5 and stars_in_reach(tab) == 3
  send(tab, "horn")
  expect results(tab) == ["Held on with ZA", "Held on with CO", "A tie isn't enough"]
  tab.press("escape")
  send(tab, "ably")
  expect stars_won(tab) == 2 and tab.has_text(css(".victory"), "562 of the")
  tab.click("Copy result")
  copied = "Locking Horns: A friend's herd ⭐⭐\n🟥🟥🟨\n🟩🟩🟩\n"
    + "https://page.test/?herd=PIZZA-TACO-CURRY"
  expect tab.copied() == copied
  tab.close()
  wait(24h)

  later = open_game_at("/?herd=pizza-Taco-curry")
  expect tries(later) == ["HORN", "ABLY"]
  expect stars_won(later) == 2
  later.click("Copy result")
  expect later.copied() == copied

  later.visit("/?herd=CURRY-TACO-PIZZA")
  expect letters(later, ".rivals") == "CURRYTACOPIZZA"
  expect tries(later) == [] and stars_in_reach(later) == 3
}

test "a friend's herd keeps its hints through a reload" {
  tab = open_game_at("/?herd=PIZZA-TACO-CURRY")
  for _ in 0..4 { tab.click("Hint") }
  expect not tab.is_visible("Hint")
  expect stones(tab, ".hints") == ["slanted", "round", "straight", "slanted"]
  tab.reload()
  expect letters(tab, ".rivals") == "PIZZATACOCURRY" and stars_in_reach(tab) == 1
  expect stones(tab, ".hints") == ["slanted", "round", "straight", "slanted"]
}

test "a friend's herd with the first stop's rivals is a herd of its own" {
  tab = open_game_at("/?herd=BOG-JAW-VEX")
  expect tab.count(css(".slot")) == 5 and shows_price(tab)
  send(tab, "ace")
  expect stars_won(tab) == 3
  tab.click("Back to the trail")
  expect tab.is_visible("Herd 1 of 24") and tab.count(css(".slot")) == 4
  expect tries(tab) == [] and stars_in_reach(tab) == 3
  tab.click("Trail")
  expect tab.is_visible("0 of 72 stars") and tab.is_disabled("Herd 2, 0 of 3 stars")
}

test "a friend's herd with a daily herd's rivals has a record of its own" {
  send(open_game_at("/?herd=daily"), "beach")
  tab = open_game_at("/?herd=GNASH-FRENZY-TIMBER")
  expect tries(tab) == [] and tab.count(css(".victory")) == 0 and shows_price(tab)
}

test "sparring at a friend's herd has its price, just once" {
  tab = open_game_at("/?herd=XYZ-WAFFLES-OOF")
  tab.click("Spar")
  expect stars_in_reach(tab) == 2
  spell(tab, "3213")
  expect results(tab)
    == ["Would win, with 3 to spare", "Would win, with 1 to spare", "Would win, with 2 to spare"]
  tab.reload()
  expect not is_sparring(tab) and stars_in_reach(tab) == 2
  expect not shows_price(tab)
}

test "two tabs at a friend's herd share its record, while a third plays the trail" {
  set_time_limit(2m)
  trail = open_game_at_stop(4)
  (first, second) = (open_game_at("/?herd=bog-jaw-vex"), open_game_at("/?herd=BOG-JAW-VEX"))
  spell(first, "horn")
  first.press("enter")
  send(trail, "bead")
  send(second, "ace")
  first.click("Skip")
  for tab in [first, second] {
    expect tries(tab) == ["HORN", "ACE"] and stars_in_reach(tab) == 2
  }

  second.click("Back to the trail")
  expect second.is_visible("Herd 5 of 24")
  second.click("Trail")
  expect second.is_visible("6 of 72 stars")
}
