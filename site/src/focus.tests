import test_tabs { BoundingBox, BrowserTab, css, wait }
import ./helpers { Point, Pointer, is_in_sight, letters, lift, middle, open_game_on, press_at }
import ./helpers { put_down, send, spell, stars_won }

with test_tabs

test "a letter that's typed gives the slots the focus, and brings them into sight" {
  tab = open_game_on(:mouse, 740, 280)
  tab.scroll_by(css(".slots"), 0.0, -2000.0)
  tab.click("Turn sound off")
  expect not is_in_sight(tab, ".slots", 280.0)
  spell(tab, "a")
  expect letters(tab, ".slots") == "A" and tab.is_focused("Your word")
  expect is_in_sight(tab, ".slots", 280.0)
}

// Returns where the rows of keys then are.
fn scroll_to_bottom(tab: BrowserTab) -> List<BoundingBox> {
  tab.scroll_by(css(".keyboard"), 0.0, 2000.0)
  tab.bounding_boxes(css(".keys"))
}

test "a tap on a key counts when the slots are out of sight and another button was just used" {
  tab = open_game_on(:finger, 740, 280)
  for key in ["A", "I", "M", "Turn sound off"] { tab.tap(key) }
  keys = scroll_to_bottom(tab)
  press_at(tab, :finger, middle(tab.bounding_box("S")))
  expect letters(tab, ".slots") == "AIMS" and tab.bounding_boxes(css(".keys")) == keys
  tab.tap("Charge!")
  tab.tap("Skip")
  expect stars_won(tab) == 3
}

test "a click on a key counts when the slots are out of sight and a sent word was just chosen" {
  tab = open_game_on(:mouse, 640, 310)
  send(tab, "car")
  tab.click(css(".tried button"))
  keys = scroll_to_bottom(tab)
  press_at(tab, :mouse, middle(tab.bounding_box("S")))
  expect letters(tab, ".slots") == "S" and tab.bounding_boxes(css(".keys")) == keys
}

// Presses a point for as long as a slow hand does, and expects no key to move meanwhile.
fn press_slowly(tab: BrowserTab, pointer: Pointer, point: Point) {
  keys = tab.bounding_boxes(css(".keys"))
  put_down(tab, pointer, point)
  wait(250ms)
  expect tab.bounding_boxes(css(".keys")) == keys
  lift(tab, pointer)
  expect tab.bounding_boxes(css(".keys")) == keys
}

// Each press is at its key's edge, which a key that shrank or sank would lose.
test "a press on any kind of key acts once and moves no key, wherever the focus and the page are" {
  set_time_limit(2m)
  pointer = each(Pointer.mouse, Pointer.finger)
  (width, height) = each((740, 280), (360, 200), (1280, 240))
  tab = open_game_on(pointer, width, height)
  send(tab, "horn")
  tab.click("Spar")
  for (focused, key, draft) in [
    ("Turn sound off", "Delete a letter", "HOR"),
    ("Hint", "Clear", ""),
    (css(".tried button"), "A", "A"),
    ("Your word", "Any round letter", "Ar"),
    ("Spar", "E", "ArE"),
    ("Trail", "Z", "ArEZ"),
    ("Daily", "Q", "ArEZ"),
  ] {
    tab.focus(focused)
    _ = scroll_to_bottom(tab)
    box = tab.bounding_box(key)
    left = Point { ..middle(box), x: box.x + 0.2 }
    top = Point { ..middle(box), y: box.y + 0.2 }
    press_slowly(tab, pointer, if width == 740 { left } else { top })
    expect letters(tab, ".slots") == draft and tab.is_focused("Your word")
  }
}
