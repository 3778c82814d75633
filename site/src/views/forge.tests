import test_tabs { BrowserTab, css }
import ../helpers { SavedRecord, letters, offered, offered_words, open_game, open_game_at_stop }
import ../helpers { send, spell, stones, store_records, tries }

with test_tabs

test "the keyboard shows every letter once, under its shape" {
  tab = open_game()
  expect letters(tab, ".keys[aria-label='round letters']") == "rBCDGJOPQRSU"
  expect letters(tab, ".keys[aria-label='straight letters']") == "sEFHILT"
  expect letters(tab, ".keys[aria-label='slanted letters']") == "sAKMNVWXYZ"
  expect ["round", "straight", "slanted"].map(shape => tab.count(css(".key .{shape}")))
    == [12, 7, 10]
}

test "typed and tapped letters fill the slots, up to the limit" {
  tab = open_game()
  spell(tab, "h")
  tab.click("O")
  tab.click("Any slanted letter")
  spell(tab, "2x")
  expect stones(tab, ".slots") == ["H straight", "O round", "slanted", "straight"]
  tab.press("backspace")
  tab.click("Delete a letter")
  expect letters(tab, ".slots") == "HO"
  tab.press("escape")
  tab.press("backspace")
  tab.press("ctrl+a")
  expect letters(tab, ".slots") == ""
}

// The word and its first three letters have both been sent. ACE and ACES both won, ARM lost and
// ARMS won, and AWE and AWED both lost. There's no fourth case, since letters on the end never
// hurt.
test "the horn shows just what's typed, whichever words were sent before" {
  word = each("ACES", "ARMS", "AWED")
  tab = open_game()
  store_records(tab, [("trail 1", SavedRecord { stars: 1, tried: [word[..3], word] })])
  for count in 1..=4 {
    spell(tab, word[count - 1..count].lower_ascii())
    expect letters(tab, ".slots") == word[..count]
  }

  spell(tab, "x")
  expect letters(tab, ".slots") == word
  tab.press("backspace")
  tab.click("Q")
  expect letters(tab, ".slots") == "{word[..3]}Q"
}

test "a new word doesn't run on from a short miss, and can be typed through a sent one" {
  tab = open_game_at_stop(13)
  send(tab, "car")
  send(tab, "pet")
  expect tries(tab) == ["CAR", "PET"]
  spell(tab, "carpet")
  expect letters(tab, ".slots") == "CARPET"
}

test "a short miss that's put back gives way to a new word, unless Backspace edits it" {
  tab = open_game()
  send(tab, "cat")
  spell(tab, "dog")
  expect letters(tab, ".slots") == "DOG" and not tab.is_visible("Only 4 letters fit here.")
  tab.reload()
  expect letters(tab, ".slots") == "CAT"
  spell(tab, "1")
  expect stones(tab, ".slots") == ["round"]
  tab.reload()
  tab.press("backspace")
  spell(tab, "rp")
  expect letters(tab, ".slots") == "CARP"
}

// ACE is a winner that was saved without its stars, and ZZZ isn't listed.
test "any saved try that's put back gives way to a new word" {
  word = each("ACE", "ZZZ")
  tab = open_game_at_stop(1, record: SavedRecord { tried: [word] })
  expect letters(tab, ".slots") == word
  spell(tab, "s")
  expect letters(tab, ".slots") == "S"
}

test "a word that isn't listed can't be sent" {
  tab = open_game()
  expect tab.is_disabled("Charge!")
  spell(tab, "hron")
  tab.press("enter")
  expect tab.is_visible("No listed word of up to 4 letters begins like that.")
    and tab.is_disabled("Charge!")
  expect tries(tab) == []
  tab.click("Clear")
  spell(tab, "horn")
  expect not tab.is_disabled("Charge!")
}

test "a listed word that's too long for the herd isn't called unlisted" {
  tab = open_game()
  spell(tab, "quic")
  expect tab.is_visible("No listed word of up to 4 letters begins like that.")
  spell(tab, "k")
  expect tab.is_visible("Only 4 letters fit here.")
}

test "blank stones list the words that fit them, within the limit" {
  tab = open_game()
  spell(tab, "ho13")
  expect offered_words(tab) == ["HOOK", "HORN"]
  expect tab.is_visible("2 listed words fit.") and tab.is_disabled("Charge!")
  tab.click(offered("HORN"))
  expect letters(tab, ".slots") == "HORN"
}

test "added words are offered in their usual order" {
  tab = open_game()
  spell(tab, "cop")
  expect offered_words(tab) == ["COP", "COPE", "COPS", "COPY"]
}

test "a winner that's picked but not sent can be typed on, and doesn't give itself away" {
  tab = open_game()
  spell(tab, "ac")
  tab.click(offered("ACE"))
  expect tab.is_visible("That word is on the list. Ready when you are.")
  spell(tab, "s")
  expect letters(tab, ".slots") == "ACES"
}

// The least space between a listed word and either side of its button, in pixels.
fn room_beside_words(tab: BrowserTab) -> F64 {
  buttons = tab.bounding_boxes(css("[role=option]"))
  var least = 1000.0
  for index, word in tab.bounding_boxes(css("[role=option] > span")) {
    button = buttons[index]
    least = min(least, min(word.x - button.x, button.x + button.width - word.x - word.width))
  }

  least
}

test "six-letter words have room inside their buttons" {
  tab = open_game_at_stop(24)
  tab.resize(1280, 800)
  spell(tab, "121133")
  expect offered_words(tab)
    == ["GLOOMY", "JIGSAW", "PLUCKY", "SHRUNK", "SLOGAN", "STOCKY", "STORMY"]
  expect room_beside_words(tab) >= 5.0
}

// M and W are the widest letters, so these are the widest words at each limit.
test "the widest words have room inside their buttons, at any width" {
  set_time_limit(2m)
  (stop, starts) = each((1, ["maw", "swam"]), (7, ["mumm", "maca"]), (24, ["mamm", "wigw"]))
  tab = open_game_at_stop(stop)
  for start in starts {
    tab.press("escape")
    spell(tab, start)
    for width in [320, 340, 360, 390, 420, 520, 600, 920, 1100, 1280] {
      tab.resize(width, 800)
      expect room_beside_words(tab) >= 5.0
    }
  }
}

test "the advice counts the words that fit, and at most 120 are offered" {
  tab = open_game()
  spell(tab, "1")
  expect helpers.advice(tab) == "1,046 listed words fit. Here are the 120 shortest."
  expect offered_words(tab).size == 120
  tab.click("Clear")
  spell(tab, "hor3")
  expect helpers.advice(tab) == "1 listed word fits." and offered_words(tab) == ["HORN"]
}
