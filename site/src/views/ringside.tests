import test_tabs { BrowserTab, becomes_true, css, wait }
import ../helpers { SavedRecord, advice, is_sparring, letters, marks, open_game, open_game_at_stop }
import ../helpers { results, send, spell, stars_in_reach, stones, store_records, stored_save }
import ../helpers { tries }
import ../rules/bout { fight }
import ../rules/words

with test_tabs

test "a charge plays out clash by clash, and gives nothing away early" {
  tab = open_game()
  spell(tab, "horn")
  tab.press("enter")
  expect tab.is_visible("HORN charges BOG!") and results(tab) == [] and tries(tab) == []

  expect becomes_true(2s, () => tab.is_visible("Your straight H falls to round B"))
  expect letters(tab, ".standing") == ".ORN" and letters(tab, ".rivals") == "BOGJAWVEX"
  expect becomes_true(2s, () => tab.is_visible("Two round letters, O and B, both fall"))
  expect becomes_true(3s, () => tab.is_visible("Your slanted N beats round G. HORN wins!"))
  expect letters(tab, ".clashes") == "HBOBRONG" and letters(tab, ".rivals") == "...JAWVEX"
  expect marks(tab, ".clashes") == ["lost", "tied", "tied", "won"]
  expect results(tab) == ["Beaten, with N to spare"]

  expect becomes_true(3s, () => tab.is_visible("Bout 2 of 3: HORN against JAW"))
  expect letters(tab, ".standing") == "HORN"
  expect becomes_true(15s, () => tab.is_visible("Charge!"))
  expect results(tab).size == 3 and tab.is_focused("Your word")
}

test "the commentary names a blank stone by its shape" {
  bout = fight([:blank(:slanted), :blank(:slanted), :blank(:round), :letter('E')], "JAWN")
  expect List.filled_by(5, struck => commentary(bout, struck)) == [
    "Your horn charges JAWN!",
    "Your slanted stone beats round J",
    "Your slanted stone and slanted A both fall",
    "Your slanted stone and slanted W both fall",
    "Your round stone falls to slanted N",
  ]
  expect commentary(bout, 5) == "Your straight E beats slanted N. Your horn wins!"
}

test "keys don't change the word while it fights, and Escape skips to the end" {
  tab = open_game()
  spell(tab, "ram")
  tab.press("enter")
  spell(tab, "p")
  tab.press("backspace")
  tab.press("backspace")
  tab.press("enter")
  tab.press("escape")
  expect letters(tab, ".slots") == "RAM" and tries(tab) == ["RAM"]
}

test "one bout can be watched again, and faster" {
  tab = open_game()
  spell(tab, "horn")
  tab.click("Charge!")
  tab.click("Skip")
  tab.click("Watch the bout against JAW again")
  expect tab.is_visible("HORN charges JAW!")
  tab.click("Faster")
  wait(3500ms)
  expect tab.is_visible("Charge!") and tries(tab) == ["HORN"]
}

test "Skip is on a small phone's screen through all three bouts" {
  set_time_limit(2m)
  tab = open_game()
  tab.resize(360, 640)
  spell(tab, "horn")
  tab.press("enter")
  for bout in ["1 of 3: HORN against BOG", "2 of 3: HORN against JAW", "3 of 3: HORN against VEX"] {
    expect becomes_true(10s, () => tab.is_visible("Bout {bout}"))
    skip = tab.bounding_box("Skip")
    expect 0.0 <= skip.y and skip.y + skip.height <= 640.0
  }
}

// Earlier tries make the page longer, and tapping Charge! then scrolls it.
test "Skip is in sight and covers no letters, on six screens and after many tries" {
  set_time_limit(2m)
  tab = open_game()
  tried = words.all.filter(word => word.size == 5)[..each(0, 20)]
  store_records(tab, [("daily 2027-03-01", SavedRecord { tried })])
  tab.click("Daily")
  for (width, height) in [
    (320, 568), (360, 640), (390, 844), (768, 1024), (800, 600), (1280, 800),
  ] {
    tab.resize(width, height)
    tab.click("Clear")
    spell(tab, "horns")
    tab.click("Charge!")
    wait(2s)
    skip = tab.bounding_box("Skip")
    expect 0.0 <= skip.y and skip.y + skip.height <= F64(height)
    expect not tab.bounding_boxes(css("canvas, .stone, h2, .tried")).any(box => box.overlaps(skip))
    tab.click("Skip")
  }
}

// The count, what's left on both sides, and the clashes that are listed.
fn moment(tab: BrowserTab, rival: Str) -> Text {
  count = tab.texts(css(".steps p")).join("")
  "{count}: {letters(tab, ".standing")} {letters(tab, rival)} {letters(tab, ".clashes")}"
}

test "a sent word's bout can be stepped through both ways, and never moves by itself" {
  set_time_limit(2m)
  tab = open_game()
  send(tab, "horn")
  tab.click("Step through the bout against VEX")
  wait(1m)
  expect moment(tab, ".coat-plum") == "Clash 0 of 5: HORN VEX "
  tab.click("Back")
  tab.press("left")
  expect moment(tab, ".coat-plum") == "Clash 0 of 5: HORN VEX "
  for _ in 0..3 { tab.click("Next") }
  expect moment(tab, ".coat-plum") == "Clash 3 of 5: ..RN ..X HVHEOX"
  expect tab.is_visible("Your round O falls to slanted X")
  tab.click("Back")
  expect moment(tab, ".coat-plum") == "Clash 2 of 5: .ORN ..X HVHE"
  expect tab.is_visible("Two straight letters, H and E, both fall")

  for _ in 0..4 { tab.press("right") }
  expect moment(tab, ".coat-plum") == "Clash 5 of 5: .... ... HVHEOXRXNX"
  expect tab.has_text(css(".commentary"), "It's a tie.") and results(tab)[2] == "A tie isn't enough"
  tab.press("left")
  expect moment(tab, ".coat-plum") == "Clash 4 of 5: ...N ..X HVHEOXRX" and results(tab).size == 2
  spell(tab, "d")
  tab.press("escape")
  expect letters(tab, ".slots") == "HORN" and tries(tab) == ["HORN"]
  expect stars_in_reach(tab) == 2 and not is_sparring(tab)
}

test "a sparred bout can be stepped through, and Done goes back to the draft" {
  tab = open_game()
  tab.click("Spar")
  spell(tab, "322")
  sparred = results(tab)
  tab.click("Step through the bout against JAW")
  expect tab.is_visible("Clash 0 of 3") and tab.is_disabled("Spar")
  expect results(tab) == [sparred[0], sparred[2]]
  for said in [
    "Your slanted stone beats round J",
    "Your slanted stone and slanted A both fall",
    "Your straight stone beats slanted W. Your horn wins!",
  ] {
    tab.click("Next")
    expect tab.texts(css(".commentary")) == [said]
  }

  expect stones(tab, ".standing") == ["slanted, out", "straight", "straight"]
  expect stones(tab, ".clashes")
    == ["slanted", "J round", "slanted", "A slanted", "straight", "W slanted"]
  expect results(tab) == sparred
  tab.click("Done")
  spell(tab, "s")
  expect stones(tab, ".slots") == ["slanted", "straight", "straight", "S round"]
    and is_sparring(tab)
  expect stored_save(tab) is none
}

test "keys do nothing while stepping, and the draft comes back with its notice and its pause" {
  tab = open_game_at_stop(4)
  tab.click("Spar")
  spell(tab, "beads")
  tab.click("Step through the bout against MANE")
  for key in ["backspace", "a", "1", "enter", "enter"] { tab.press(key) }
  expect tab.has_text(css(".steps"), "Clash 0 of") and stars_in_reach(tab) == 2
  tab.key_down("escape")
  tab.key_repeat("escape")
  tab.key_up("escape")
  tab.press("enter")
  expect letters(tab, ".slots") == "BEAD" and advice(tab) == "Only 4 letters fit here."
  tab.press("enter")
  expect tab.is_visible("BEAD charges MANE!")
}

test "stepping through a victory goes back to it, and a move to another herd ends the stepping" {
  tab = open_game()
  send(tab, "ace")
  tab.click("Step through the bout against BOG")
  tab.click("Done")
  expect tab.is_visible("ACE outlasts the whole herd!")
  tab.click("Step through the bout against BOG")
  tab.click("Daily")
  expect not tab.is_visible("Done") and results(tab) == [] and tab.is_visible("Charge!")
}

test "a bout that's watched again plays by itself after stepping, and the arrows leave it alone" {
  tab = open_game()
  send(tab, "horn")
  tab.click("Step through the bout against VEX")
  tab.click("Next")
  tab.click("Done")
  tab.click("Watch the bout against VEX again")
  tab.press("right")
  expect tab.is_visible("HORN charges VEX!") and not tab.is_visible("Next")
  expect becomes_true(8s, () => tab.is_visible("Charge!"))
}

test "the hints, the sent words and the rows' buttons wait for Done" {
  tab = open_game_at_stop(4)
  tab.click("Hint")
  tab.click("Clear")
  send(tab, "horn")
  tab.click("Step through the bout against MANE")
  buttons: List<Text> = [
    "Hint",
    css("button", showing: "A winner begins"),
    css(".tried button", showing: "HORN"),
    "Step through the bout against LASH",
    "Watch the bout against LASH again",
  ]

  for button in buttons { expect tab.is_disabled(button) }
  tab.click("Done")
  for button in buttons { expect tab.is_enabled(button) }
  expect letters(tab, ".slots") == "HORN"
}
