import test_tabs { css, wait }
import ./helpers { is_in_sight, is_sparring, letters, open_game, open_game_at, open_game_at_stop }
import ./helpers { results, send, send_draft, spell, stars_in_reach, stars_won, stones }
import ./helpers { stored_save, tries }

with test_tabs

test "a friend's herd plays like a daily one, and its link leads back to it on a later day" {
  set_time_limit(2m)
  tab = open_game_at("/?herd=PIZZA-TACO-CURRY")
  expect tab.is_visible("Fern Flats") and tab.is_visible("A friend's herd")
  expect letters(tab, ".rivals") == "PIZZATACOCURRY"
  expect tab.count(css(".slot")) == 5 and stars_in_reach(tab) == 3
  send(tab, "horn")
  expect results(tab) == ["Held on with ZA", "Held on with CO", "A tie isn't enough"]
  tab.press("escape")
  send(tab, "ably")
  expect stars_won(tab) == 2 and tab.has_text(css(".victory"), "562 of the")
  tab.click("Copy result")
  copied = "Locking Horns: A friend's herd ⭐⭐\n🟥🟥🟨\n🟩🟩🟩\n"
    + "https://page.test/?herd=PIZZA-TACO-CURRY"
  expect tab.copied() == copied
  tab.close()
  wait(24h)

  later = open_game_at("/?herd=pizza-Taco-curry")
  expect tries(later) == ["HORN", "ABLY"]
  expect stars_won(later) == 2
  later.click("Copy result")
  expect later.copied() == copied

  later.visit("/?herd=CURRY-TACO-PIZZA")
  expect letters(later, ".rivals") == "CURRYTACOPIZZA"
  expect tries(later) == [] and stars_in_reach(later) == 3
}

test "a friend's herd keeps its hints through a reload" {
  tab = open_game_at("/?herd=PIZZA-TACO-CURRY")
  for _ in 0..4 { tab.click("Hint") }
  expect not tab.is_visible("Hint")
  expect stones(tab, ".hints") == ["slanted", "round", "straight", "slanted"]
  tab.reload()
  expect letters(tab, ".rivals") == "PIZZATACOCURRY" and stars_in_reach(tab) == 1
  expect stones(tab, ".hints") == ["slanted", "round", "straight", "slanted"]
}

test "a friend's herd with the first stop's rivals is a herd of its own" {
  tab = open_game_at("/?herd=BOG-JAW-VEX")
  expect tab.count(css(".slot")) == 5 and tab.is_visible("counts as two misses")
  send(tab, "ace")
  expect stars_won(tab) == 3
  tab.click("Back to the trail")
  expect tab.is_visible("Herd 1 of 24") and tab.count(css(".slot")) == 4
  expect tries(tab) == [] and stars_in_reach(tab) == 3
  tab.click("Trail")
  expect tab.is_visible("0 of 72 stars") and tab.is_disabled("Herd 2, 0 of 3 stars")
}

test "a friend's herd with a daily herd's rivals has a record of its own" {
  send(open_game_at("/?herd=daily"), "beach")
  tab = open_game_at("/?herd=GNASH-FRENZY-TIMBER")
  expect tries(tab) == []
    and tab.count(css(".victory")) == 0
    and tab.is_visible("counts as two misses")
}

test "sparring at a friend's herd has its price, just once" {
  tab = open_game_at("/?herd=XYZ-WAFFLES-OOF")
  tab.click("Spar")
  expect stars_in_reach(tab) == 2
  spell(tab, "3213")
  expect results(tab)
    == ["Would win, with 3 to spare", "Would win, with 1 to spare", "Would win, with 2 to spare"]
  tab.reload()
  expect not is_sparring(tab) and stars_in_reach(tab) == 2
  expect not tab.is_visible("counts as two misses")
}

test "two tabs at a friend's herd share its record, while a third plays the trail" {
  set_time_limit(2m)
  trail = open_game_at_stop(4)
  (first, second) = (open_game_at("/?herd=bog-jaw-vex"), open_game_at("/?herd=BOG-JAW-VEX"))
  spell(first, "horn")
  first.press("enter")
  send(trail, "bead")
  send(second, "ace")
  first.click("Skip")
  for tab in [first, second] {
    expect tries(tab) == ["HORN", "ACE"] and stars_in_reach(tab) == 2
  }

  second.click("Back to the trail")
  expect second.is_visible("Herd 5 of 24")
  second.click("Trail")
  expect second.is_visible("6 of 72 stars")
}

const refusal = "That herd can't be opened."

test "an address that's refused leads to the furthest open stop, and says so" {
  set_time_limit(2m)
  tab = open_game_at_stop(4)
  before = stored_save(tab)
  for name in [
    "PIZZA-TACO", "PIZZA-TACO-CURRY-SOUP", "PIZZA-OX-CURRY", "PIZZA-TACO-PANCAKES",
    "PIZZA-TAC0-CURRY", "9", "2027-03-04", "5", "2027-02-30", "", "%FF", "TACO-taco-CURRY",
    "BARGE-CRUSH-CINDER", "MENACE-TORRENT-SWAMP",
  ] {
    tab.visit("/?herd={name}")
    expect tab.is_visible("Herd 4 of 24") and tab.is_visible(refusal)
  }

  expect stored_save(tab) == before
}

test "the plain address, and one that opens its herd, say nothing of a refusal" {
  set_time_limit(2m)
  tab = open_game_at_stop(4)
  for (address, rivals) in [
    ("/", "MANELASHFIST"),
    ("/?from=friend", "MANELASHFIST"),
    ("/?herd=4", "MANELASHFIST"),
    ("/?herd=2", "FOGKEGJOLT"),
    ("/?herd=daily", "GNASHFRENZYTIMBER"),
    ("/?herd=2027-03-01", "GNASHFRENZYTIMBER"),
    ("/?herd=CYCLONE-WALLOP-CLAW", "CYCLONEWALLOPCLAW"),
  ] {
    tab.visit(address)
    expect letters(tab, ".rivals") == rivals and not tab.is_visible(refusal)
  }
}

test "a refusal stays until a charge or a move, and doesn't return when its stop opens" {
  set_time_limit(2m)
  tab = open_game_at("/?herd=2")
  tab.hide()
  wait(1h)
  tab.show()
  spell(tab, "ace")
  expect tab.is_visible(refusal)
  send_draft(tab)
  expect not tab.is_visible(refusal)
  tab.click("Next herd")
  expect tab.address() == "/?herd=2" and not tab.is_visible(refusal)
  tab.visit("/?herd=3")
  expect tab.is_visible(refusal)
  tab.click("Daily")
  expect not tab.is_visible(refusal)
}

// A short screen scrolls to the slots as the page opens.
test "a refusal is in sight on any screen, and typing goes on once it's dismissed" {
  set_time_limit(2m)
  (width, height) = each((320, 500), (667, 375), (1280, 720))
  tab = open_game_at("/")
  tab.resize(width, height)
  tab.visit("/?herd=PIZZA-TACO")
  wait(1s)
  expect is_in_sight(tab, "[data-kind=warning]", F64(height))
  tab.click("OK")
  spell(tab, "ho")
  expect not tab.is_visible(refusal) and letters(tab, ".slots") == "HO"
}

test "a hint and sparring leave a refused address and its notice, and a charge replaces them" {
  tab = open_game_at_stop(4)
  tab.visit("/?herd=9")
  tab.click("Hint")
  tab.click("Spar")
  expect tab.address() == "/?herd=9" and tab.is_visible(refusal) and stars_in_reach(tab) == 1
  tab.click("Clear")
  send(tab, "horn")
  expect tab.address() == "/?herd=4" and not tab.is_visible(refusal)
}

test "a friend's link stays in small letters through a hint and sparring, until a charge" {
  tab = open_game_at("/?herd=pizza-taco-curry")
  tab.click("Hint")
  tab.click("Spar")
  expect tab.address() == "/?herd=pizza-taco-curry" and stars_in_reach(tab) == 1
  tab.click("Clear")
  send(tab, "horn")
  expect tab.address() == "/?herd=PIZZA-TACO-CURRY"
}

// Each way of putting a bout on the stage has to hold the progress still.
test "what another tab wins is shown only once the bout has left the stage" {
  tab = open_game()
  send(tab, "horn")
  tab.click(each("Watch the bout against BOG again", "Step through the bout against BOG"))
  expect stars_in_reach(tab) == 2
  send(open_game(), "able")
  expect tries(tab) == ["HORN"]
  tab.press("escape")
  expect tries(tab) == ["HORN", "ABLE"]
}
