// When Enter picks a word, sends one or does nothing. The slots hear it if they have the focus, and
// otherwise a button or the page does. The tests of an Enter that's held down come last.
import test_tabs { css }
import ./helpers { hold, letters, marks, offered, offered_words, open_game, open_game_at_stop }
import ./helpers { send_draft, spell, stars_in_reach, stars_won, stones, stored_save, tries }

with test_tabs

test "the arrows and Enter pick a word from the list without sending it" {
  tab = open_game()
  spell(tab, "ram")
  expect offered_words(tab) == ["RAM", "RAMP", "RAMS"]
  tab.press("down")
  tab.press("enter")
  expect letters(tab, ".slots") == "RAMP" and tries(tab) == []
}

test "Enter picks from the list only while the slots have the focus" {
  tab = open_game()
  spell(tab, "ho13")
  tab.click(css("canvas"))
  tab.press("enter")
  expect letters(tab, ".slots") == "HOrs"
  tab.click("Your word")
  tab.press("enter")
  expect letters(tab, ".slots") == "HOOK" and tries(tab) == [] and not tab.is_visible("Skip")
}

test "Enter still sends the word after a click on the stage or on a listed word" {
  tab = open_game()
  spell(tab, "horn")
  tab.click(each(css("canvas"), css("[role=option]")))
  tab.press("enter")
  expect tab.is_visible("HORN charges BOG!")
}

test "a word that's cut short gets a notice, and takes a second Enter to send" {
  tab = open_game()
  spell(tab, "horned")
  tab.press("enter")
  expect not tab.is_visible("Skip") and stars_in_reach(tab) == 3
  expect letters(tab, ".slots") == "HORN" and tab.is_visible("Only 4 letters fit here.")
  send_draft(tab)
  expect marks(tab, ".tried") == ["won", "lost", "tied"]
  expect not tab.is_visible("Only 4 letters fit here.")
  spell(tab, "d")
  expect letters(tab, ".slots") == "D" and not tab.is_visible("Only 4 letters fit here.")
}

test "the first Enter after a word is cut short doesn't pick from the list either" {
  tab = open_game()
  spell(tab, "ho131")
  tab.press("enter")
  expect letters(tab, ".slots") == "HOrs" and tab.is_visible("Only 4 letters fit here.")
  tab.press("enter")
  expect letters(tab, ".slots") == "HOOK" and not tab.is_visible("Only 4 letters fit here.")
}

test "a Backspace ends the notice and the pause" {
  tab = open_game()
  spell(tab, "acesx")
  expect tab.is_visible("Only 4 letters fit here.")
  tab.press("backspace")
  expect not tab.is_visible("Only 4 letters fit here.")
  send_draft(tab)
  expect tab.is_visible("ACE outlasts the whole herd!") and stars_won(tab) == 3
}

test "the notice and the pause end when the draft is replaced, even by the same word" {
  tab = open_game()
  spell(tab, "horned")
  tab.click(offered("HORN"))
  expect not tab.is_visible("Only 4 letters fit here.")
  tab.press("enter")
  expect tab.is_visible("HORN charges BOG!")
}

test "the Charge! button sends a word that was cut short at once" {
  tab = open_game()
  spell(tab, "horned")
  if each(true, false) { tab.click("Charge!") } else { tab.press_in("Charge!", "enter") }
  expect tab.is_visible("HORN charges BOG!")
}

test "one Enter never sends a word that was cut short, however it's cut or Enter is pressed" {
  set_time_limit(2m)
  (stop, word) = each((1, "horn"), (7, "horns"), (13, "horned"))
  tab = open_game_at_stop(stop)
  before = stored_save(tab)
  spell(tab, word)
  for is_in_slots in [true, false] {
    for extra in ["s", "1", "S", "Any round letter"] {
      if extra is "s" | "1" { tab.press(extra) } else { tab.click(extra) }
      if not is_in_slots { tab.click(css("canvas")) }
      tab.key_down("enter")
      tab.key_repeat("enter")
      tab.key_up("enter")
      expect stored_save(tab) == before
      expect tab.is_visible("Only {word.size} letters fit here.")
    }
  }

  tab.press("enter")
  expect tab.is_visible("Skip") and stored_save(tab)?.contains(word.upper_ascii()) == true
}

// Several of these controls hand the focus to the slots, which then hear the key's repeats.
test "a key that's held down on a control takes, picks and sends no more than one press does" {
  set_time_limit(2m)
  key = each("enter", "space")
  tab = open_game_at_stop(4)
  for (control, hints, draft) in [
    ("Hint", 1, "r"),
    ("Hint", 2, "rs"),
    (css(".hints .ghost"), 2, "rs"),
    ("Hint", 3, "rss"),
    ("Hint", 4, "rssr"),
    (css(".hints .ghost"), 4, "rssr"),
  ] {
    tab.focus(control)
    hold(tab, key)
    expect stones(tab, ".hints").size == hints and letters(tab, ".slots") == draft
    expect tries(tab) == [] and not tab.is_visible("Skip")
  }

  tab.click("Daily")
  spell(tab, "be")
  tab.focus("Daily")
  hold(tab, key)
  expect letters(tab, ".slots") == "BE"
}

test "an Enter that's held down on Hint takes one hint, and picks nothing" {
  tab = open_game_at_stop(4)
  tab.focus("Hint")
  hold(tab, "enter")
  expect stones(tab, ".hints") == ["round"] and stones(tab, ".slots") == ["round"]
  expect tries(tab) == [] and not tab.is_visible("Skip")
}

test "an Enter that's held down on Done doesn't go on to change the draft" {
  tab = open_game()
  tab.click("Spar")
  spell(tab, "322")
  tab.click("Step through the bout against JAW")
  tab.focus("Done")
  tab.key_down("enter")
  tab.key_repeat("enter")
  tab.key_up("enter")
  expect stones(tab, ".slots") == ["slanted", "straight", "straight"]
}
