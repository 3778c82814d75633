import test_tabs { BrowserTab, becomes_true, css, wait }
import ./helpers { Point, Pointer, SavedRecord, is_sparring, letters, lift, middle, offered }
import ./helpers { offered_words, open_game_on, press_at, put_down, send, shows_price, spell }
import ./helpers { stars_in_reach, stored_save, tries }

with test_tabs

test "a late tap on Skip doesn't pay for sparring, and a later one on Spar does" {
  set_time_limit(2m)
  (width, height) = each((360, 640), (390, 844))
  is_skipped = each(true, false)
  tab = open_game_on(:finger, width, height, stop: 4)
  spell(tab, "horn")
  tab.press("enter")
  skip = tab.bounding_box("Skip")
  right_end = Point { ..middle(skip), x: skip.x + skip.width - 5.0 }
  if is_skipped { press_at(tab, :finger, right_end) }
  expect becomes_true(30s, () => not tab.is_visible("Skip"))
  expect tab.bounding_box("Spar").overlaps(skip)
  wait(700ms)
  press_at(tab, :finger, right_end)
  expect stars_in_reach(tab) == 2 and not is_sparring(tab) and shows_price(tab)
  wait(2s)
  press_at(tab, :finger, right_end)
  expect stars_in_reach(tab) == 1 and is_sparring(tab)
}

// These are the controls that can cost a star, each with a screen that can bring it close to Skip.
test "a press within ten pixels of Skip costs nothing for a second, whatever has come there" {
  set_time_limit(2m)
  pointer = each(Pointer.mouse, Pointer.finger)
  (control, width) = each(("Spar", 360), ("Hint", 270), ("Charge!", 270))
  tab = open_game_on(pointer, width, 600, stop: 4)
  spell(tab, "horn")
  tab.press("enter")
  skip = tab.bounding_box("Skip")
  if pointer == :mouse { tab.press("escape") } else { tab.tap("Skip") }
  spell(tab, "bad")
  tab.scroll_by(css(".stakes"), 0.0, (middle(tab.bounding_box(control)).y - middle(skip).y).round())
  point = Point { x: skip.x + skip.width + 9.9, y: middle(tab.bounding_box(control)).y }
  expect skip.y <= point.y <= skip.y + skip.height

  before = stored_save(tab)
  wait(990ms)
  put_down(tab, pointer, point)
  wait(100ms)
  lift(tab, pointer)
  expect stored_save(tab) == before
    and letters(tab, ".slots") == "BAD"
    and tab.is_focused("Your word")
  wait(600ms)
  press_at(tab, pointer, point)
  expect stored_save(tab) != before
}

test "Spar can be paid for at once after the bouts, with the keyboard or away from Skip" {
  tab = open_game_on(:finger, 360, 640, stop: 4)
  send(tab, "horn")
  spar = tab.bounding_box("Spar")
  right_end = Point { ..middle(spar), x: spar.x + spar.width - 5.0 }
  if each(true, false) { tab.press_in("Spar", "enter") } else { press_at(tab, :finger, right_end) }
  expect is_sparring(tab) and stars_in_reach(tab) == 1
}

test "a key that has come where Skip was can be pressed at once" {
  tab = open_game_on(:mouse, 1280, 800)
  spell(tab, "horn")
  tab.press("enter")
  skip = tab.bounding_box("Skip")
  tab.click("Skip")
  expect tab.bounding_box("E").overlaps(skip)
  tab.click("E")
  expect letters(tab, ".slots") == "E"
}

test "a double click picks the word that it began on, and a later click picks another" {
  tab = open_game_on(:mouse, 1280, 800)
  spell(tab, "ca")
  tab.double_click(offered("CAR"))
  expect letters(tab, ".slots") == "CAR" and tries(tab) == [] and not tab.is_visible("Skip")
  wait(1s)
  tab.click(offered("CARP"))
  expect letters(tab, ".slots") == "CARP"
}

test "a double tap picks the word that it began on" {
  tab = open_game_on(:finger, 390, 844)
  spell(tab, "ba")
  point = middle(tab.bounding_box(offered("BAN")))
  press_at(tab, :finger, point)
  wait(150ms)
  press_at(tab, :finger, point)
  expect letters(tab, ".slots") == "BAN"
}

// The first tap is near the end of its target, and the second strays over the edge.
fn press_twice(tab: BrowserTab, pointer: Pointer, target: Str) {
  if pointer == :mouse {
    tab.double_click(target)
  } else {
    box = tab.bounding_box(target)
    press_at(tab, :finger, Point { x: box.x + box.width - 4.0, y: middle(box).y })
    wait(300ms)
    press_at(tab, :finger, Point { x: box.x + box.width + 8.0, y: middle(box).y })
  }

  wait(1s)
}

// The list changes after each pick, except that of BAR itself, which is already the draft.
test "a double press on any word that fits picks that word, and changes nothing else" {
  set_time_limit(2m)
  (pointer, width) = each((Pointer.mouse, 1280), (Pointer.finger, 360))
  tab = open_game_on(pointer, width, 900, stop: 13)
  before = stored_save(tab)
  for start in ["ba", "bar"] {
    for index in 0..3 {
      tab.press("escape")
      spell(tab, start)
      word = offered_words(tab)[index]
      press_twice(tab, pointer, offered(word))
      expect letters(tab, ".slots") == word and stored_save(tab) == before
    }
  }
}

// A victory and the keys take each other's place, and on a phone that moves the sent words too.
test "a double press on a word holds, even when it changes the whole panel" {
  set_time_limit(2m)
  pointer = each(Pointer.mouse, Pointer.finger)
  tab = open_game_on(pointer, 360, 1100)
  send(tab, "horn")
  send(tab, "aft")
  wait(2s)
  before = stored_save(tab)
  press_twice(tab, pointer, css(".tried button", showing: "HORN"))
  expect letters(tab, ".slots") == "HORN" and not tab.is_visible("Skip")
  spell(tab, "a")
  press_twice(tab, pointer, offered("AFT"))
  expect tab.is_visible("AFT outlasts the whole herd!") and stored_save(tab) == before
}

test "a double press on a key types twice, and quick presses on other words and keys all count" {
  pointer = each(Pointer.mouse, Pointer.finger)
  tab = open_game_on(pointer, 1280, 800)
  for target in ["E", "E", offered("EEL"), "S"] {
    press_at(tab, pointer, middle(tab.bounding_box(target)))
  }

  expect letters(tab, ".slots") == "EELS"
  tab.press("escape")
  spell(tab, "ca")
  for word in ["CAR", "CARS"] {
    press_at(tab, pointer, middle(tab.bounding_box(offered(word))))
    expect letters(tab, ".slots") == word
  }
}

test "quick presses on two sent words are two picks" {
  pointer = each(Pointer.mouse, Pointer.finger)
  tab = open_game_on(pointer, 1280, 800, record: SavedRecord { tried: ["HORN", "CAR", "CAT"] })
  for word in ["HORN", "CAR"] {
    press_at(tab, pointer, middle(tab.bounding_box(css(".tried button", showing: word))))
    expect letters(tab, ".slots") == word
  }
}
