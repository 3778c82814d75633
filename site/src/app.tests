// The page as a whole: the README's example, how it fits each screen, and that nothing breaks it.
import test_tabs { BoundingBox, BrowserTab, css }
import ./helpers { SavedRecord, advice, is_in_sight, letters, open_game, open_game_at_stop }
import ./helpers { open_game_on, results, send, spell, stars_won }
import ./rules/words

with test_tabs

test "the first herd is beaten as the README shows" {
  tab = open_game()
  expect letters(tab, ".rivals") == "BOGJAWVEX" and tab.count(css(".slot")) == 4
  send(tab, "horn")
  expect advice(tab) == "HORN beat 1 of the 3. Change it, and charge again."
  send(tab, "able")
  expect tab.is_visible("ABLE outlasts the whole herd!") and stars_won(tab) == 2
  tab.click("Next herd")
  expect tab.is_visible("Herd 2 of 24")
}

test "the longest words fit on a small phone, and the keys stay still while a word is typed" {
  set_time_limit(2m)
  tab = open_game_at_stop(24)
  tab.resize(each(340, 600, 920), 700)
  send(tab, "horned")
  keys = tab.bounding_box(css(".keyboard"))
  for key in ["backspace", "escape", "1", "z", "z"] {
    expect not tab.overflows_horizontally(css("html"))
    tab.press(key)
    expect tab.bounding_box(css(".keyboard")) == keys
  }
}

test "no screen of the longest herd scrolls sideways on the narrowest phone" {
  set_time_limit(2m)
  tab = open_game_at_stop(24)
  tab.resize(320, 568)
  var too_wide = List<Text>()
  for step in [
    "Hint", "Hint", "Hint", "Hint", "Hint", "Hint", "Clear", "H", "O", "R", "N", "E", "D",
    "Charge!", "Skip", "J", "I", "G", "S", "A", "W", "Charge!", "Skip", "Try another word",
    "Trail", "Close", "How to play", "Close", "Daily",
  ] {
    tab.click(step)
    outermost = if tab.is_visible("Close") { css("dialog") } else { css("html") }
    if tab.overflows_horizontally(outermost) { too_wide.push(step) }
  }

  expect too_wide == []
}

test "the Hint button stays on the narrowest phone's screen beside five hints" {
  tab = open_game_at_stop(24)
  tab.resize(320, 568)
  for _ in 0..5 { tab.click("Hint") }
  button = tab.bounding_box("Hint")
  expect button.x + button.width <= 320.0
}

fn scroll_to_rows(tab: BrowserTab) {
  tab.scroll_by(css(".rivals"), 0.0, tab.bounding_box(css(".rivals")).y.floor())
}

test "on a small phone, the keys stay still while I spar, and the steps stay in sight" {
  set_time_limit(2m)
  tried = words.all.filter(word => word.size == 6)[..20]
  record = each(SavedRecord {}, SavedRecord { hints: 5, tried })
  tab = open_game_on(:finger, 360, 640, stop: 24, record: record)
  tab.tap("Clear")
  scroll_to_rows(tab)
  expect is_in_sight(tab, ".rival, .slots, .key", 640.0)
  tab.tap("Spar")
  scroll_to_rows(tab)
  expect is_in_sight(tab, ".rival, .slots, .key", 640.0)
  keys = tab.bounding_boxes(css(".keys"))
  for shape in ["round", "straight", "round", "round", "slanted"] {
    tab.tap("Any {shape} letter")
    expect tab.bounding_boxes(css(".keys")) == keys
  }

  expect results(tab) == ["Would tie", "Would win, with 1 to spare", "Would lose, with 1 standing"]
  tab.tap("Any slanted letter")
  expect results(tab)
    == ["Would win, with 1 to spare", "Would win, with 2 to spare", "Would win, with 1 to spare"]
  expect tab.bounding_boxes(css(".keys")) == keys

  tab.tap("Step through the bout against TYPHOON")
  steps = tab.bounding_box(css(".steps"))
  for struck in 0..=9 {
    expect tab.is_visible("Clash {struck} of 9") and tab.bounding_box(css(".steps")) == steps
    expect is_in_sight(tab, "canvas, .steps button", 640.0)
    tab.tap("Next")
  }

  tab.tap("Done")
  expect tab.bounding_boxes(css(".keys")) == keys
}

// QIGSAW gets the longest advice, and the word that was sent has a second button in each row.
test "results stay inside their rows and don't move the keys, at any width" {
  set_time_limit(2m)
  tab = open_game_at_stop(24)
  send(tab, "mammal")
  tab.click("Spar")
  for width in [320, 360, 521, 901, 1101, 1280] {
    tab.resize(width, 1100)
    tab.press("escape")
    keys = tab.bounding_box(css(".keyboard"))
    for draft in ["mammal", "2", "qigsaw"] {
      tab.press("escape")
      spell(tab, draft)
      expect tab.bounding_box(css(".keyboard")) == keys
      rows = tab.bounding_boxes(css(".rival"))
      for index, box in tab.bounding_boxes(css(".ending")) {
        expect rows[index].y <= box.y and box.y + box.height <= rows[index].y + rows[index].height
      }

      expect not tab.overflows_horizontally(css("html, .rival, .ending"))
    }
  }
}

fn is_above(upper: BoundingBox, lower: BoundingBox) -> Bool { upper.y + upper.height <= lower.y }
fn is_left_of(left: BoundingBox, right: BoundingBox) -> Bool { left.x + left.width <= right.x }

test "the sent words come last on a phone, and otherwise below the herd" {
  tab = open_game()
  send(tab, "horn")
  for width in [520, 521, 900, 901] {
    tab.resize(width, 900)
    herd = tab.bounding_box(css(".herd"))
    player = tab.bounding_box(css(".player"))
    sent = tab.bounding_box(css(".tried"))
    expect match width {
      520 => is_above(herd, player) and is_above(player, sent)
      521 | 900 => is_above(herd, sent) and is_above(sent, player)
      else => is_left_of(player, herd) and is_left_of(player, sent) and is_above(herd, sent)
    }
  }
}

test "no run of clicks and keys breaks the page" {
  set_time_limit(2m)
  tab = open_game()
  send(tab, "horn")
  tab.run_random_steps(80)
}
