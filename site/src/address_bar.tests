import test_tabs { wait }
import ./helpers { is_in_sight, letters, marks, open_game, open_game_at, open_game_at_stop, send }
import ./helpers { send_draft, spell, stars_in_reach, stones, stored_save, tries }

with test_tabs

test "an address can't skip ahead on the trail" {
  for address in ["/?herd=9", "/?herd=0", "/?herd=junk"] {
    expect open_game_at(address).is_visible("Herd 1 of 24")
  }
}

test "an address leads to an open stop, or else to the furthest one" {
  _ = open_game_at_stop(3)
  expect open_game_at("/?herd=2").is_visible("Herd 2 of 24")
  expect open_game_at("/?herd=4").is_visible("Herd 3 of 24")
}

test "a date opens its herd until two days ahead, and otherwise the furthest open stop" {
  tab = open_game()
  for (day, rivals) in [
    ("2027-02-28", "CRASHMENACEBRAMBLE"),
    ("2027-03-03", "MIGHTYCRUNCHTORRENT"),
    ("2027-03-04", "BOGJAWVEX"),
    ("2027-02-30", "BOGJAWVEX"),
  ] {
    tab.visit("/?herd={day}")
    expect letters(tab, ".rivals") == rivals
  }

  further = open_game_at_stop(3)
  further.visit("/?herd=2027-03-04")
  expect further.is_visible("Herd 3 of 24")
}

test "once a word is sent, the address names its herd, however the player came there" {
  set_time_limit(2m)
  (asked, named) = each(
    ("/", "/?herd=3"),
    ("/?herd=junk", "/?herd=3"),
    ("/?herd=9", "/?herd=3"),
    ("/?herd=2", "/?herd=2"),
    ("/?herd=daily", "/?herd=2027-03-01"),
    ("/?herd=2027-02-28", "/?herd=2027-02-28"),
  )
  tab = open_game_at_stop(3)
  tab.visit(asked)
  send(tab, "horn")
  expect tab.address() == named
}

test "a reload in the middle of a winning charge comes back to that victory" {
  tab = open_game()
  spell(tab, "able")
  tab.press("enter")
  tab.reload()
  expect tab.is_visible("ABLE outlasts the whole herd!")
}

test "a hint puts a daily herd's date in the address, and leaves the trail's address alone" {
  (asked, named) = each(("/?herd=daily", "/?herd=2027-03-01"), ("/", "/"))
  tab = open_game_at(asked)
  tab.click("Hint")
  expect tab.address() == named
  tab.reload()
  expect stones(tab, ".hints").size == 1
}

test "an unfinished daily herd is still at its address the next day, and Daily moves on" {
  tab = open_game_at("/?herd=daily")
  expect letters(tab, ".rivals") == "GNASHFRENZYTIMBER" and tab.address() == "/?herd=daily"
  send(tab, "horn")
  expect marks(tab, ".tried") == ["lost", "lost", "lost"] and tab.address() == "/?herd=2027-03-01"
  tab.close()
  wait(24h)

  later = open_game_at("/?herd=2027-03-01")
  later.click("Clear")
  expect letters(later, ".rivals") == "GNASHFRENZYTIMBER"
  expect tries(later) == ["HORN"] and stars_in_reach(later) == 2
  later.click("Daily")
  expect letters(later, ".rivals") == "BLASTCLOBBERGRUMBLE" and tries(later) == []
  expect later.address() == "/?herd=daily"
}

test "a friend's link stays in small letters through a hint and sparring, until a charge" {
  tab = open_game_at("/?herd=pizza-taco-curry")
  tab.click("Hint")
  tab.click("Spar")
  expect tab.address() == "/?herd=pizza-taco-curry" and stars_in_reach(tab) == 1
  tab.click("Clear")
  send(tab, "horn")
  expect tab.address() == "/?herd=PIZZA-TACO-CURRY"
}

const refusal = "That herd can't be opened."

test "an address that's refused leads to the furthest open stop, and says so" {
  set_time_limit(2m)
  tab = open_game_at_stop(4)
  before = stored_save(tab)
  for name in [
    "PIZZA-TACO", "PIZZA-TACO-CURRY-SOUP", "PIZZA-OX-CURRY", "PIZZA-TACO-PANCAKES",
    "PIZZA-TAC0-CURRY", "9", "2027-03-04", "5", "2027-02-30", "", "%FF", "TACO-taco-CURRY",
    "BARGE-CRUSH-CINDER", "MENACE-TORRENT-SWAMP",
  ] {
    tab.visit("/?herd={name}")
    expect tab.is_visible("Herd 4 of 24") and tab.is_visible(refusal)
  }

  expect stored_save(tab) == before
}

test "the plain address, and one that opens its herd, say nothing of a refusal" {
  set_time_limit(2m)
  tab = open_game_at_stop(4)
  for (address, rivals) in [
    ("/", "MANELASHFIST"),
    ("/?from=friend", "MANELASHFIST"),
    ("/?herd=4", "MANELASHFIST"),
    ("/?herd=2", "FOGKEGJOLT"),
    ("/?herd=daily", "GNASHFRENZYTIMBER"),
    ("/?herd=2027-03-01", "GNASHFRENZYTIMBER"),
    ("/?herd=CYCLONE-WALLOP-CLAW", "CYCLONEWALLOPCLAW"),
  ] {
    tab.visit(address)
    expect letters(tab, ".rivals") == rivals and not tab.is_visible(refusal)
  }
}

test "a refusal stays until a charge or a move, and doesn't return when its stop opens" {
  set_time_limit(2m)
  tab = open_game_at("/?herd=2")
  tab.hide()
  wait(1h)
  tab.show()
  spell(tab, "ace")
  expect tab.is_visible(refusal)
  send_draft(tab)
  expect not tab.is_visible(refusal)
  tab.click("Next herd")
  expect tab.address() == "/?herd=2" and not tab.is_visible(refusal)
  tab.visit("/?herd=3")
  expect tab.is_visible(refusal)
  tab.click("Daily")
  expect not tab.is_visible(refusal)
}

test "a hint and sparring leave a refused address and its notice, and a charge replaces them" {
  tab = open_game_at_stop(4)
  tab.visit("/?herd=9")
  tab.click("Hint")
  tab.click("Spar")
  expect tab.address() == "/?herd=9" and tab.is_visible(refusal) and stars_in_reach(tab) == 1
  tab.click("Clear")
  send(tab, "horn")
  expect tab.address() == "/?herd=4" and not tab.is_visible(refusal)
}

// A short screen scrolls to the slots as the page opens.
test "a refusal is in sight on any screen, and typing goes on once it's dismissed" {
  set_time_limit(2m)
  (width, height) = each((320, 500), (667, 375), (1280, 720))
  tab = open_game_at("/")
  tab.resize(width, height)
  tab.visit("/?herd=PIZZA-TACO")
  wait(1s)
  expect is_in_sight(tab, "[data-kind=warning]", F64(height))
  tab.click("OK")
  spell(tab, "ho")
  expect not tab.is_visible(refusal) and letters(tab, ".slots") == "HO"
}
