import json
import test_tabs { BoundingBox, becomes_true, css, wait }
import ../helpers { letters, marks, open_game, spell }
import ../rules/bout { fight }
import ../rules/words

with test_tabs

test "a charge plays out clash by clash, and gives nothing away early" {
  tab = open_game()
  spell(tab, "horn")
  tab.press("enter")
  expect tab.is_visible("HORN charges BOG!") and tab.count(css(".result, .tried")) == 0

  expect becomes_true(2s, () => tab.is_visible("Your straight H falls to round B"))
  expect letters(tab, ".standing") == ".ORN" and letters(tab, ".rivals") == "BOGJAWVEX"
  expect becomes_true(2s, () => tab.is_visible("Two round letters, O and B, both fall"))
  expect becomes_true(3s, () => tab.is_visible("Your slanted N beats round G. HORN wins!"))
  expect letters(tab, ".clashes") == "HBOBRONG" and letters(tab, ".rivals") == "...JAWVEX"
  expect marks(tab, ".clashes") == ["lost", "tied", "tied", "won"]
  expect tab.texts(css(".result")) == ["Beaten, with N to spare"]

  expect becomes_true(3s, () => tab.is_visible("Bout 2 of 3: HORN against JAW"))
  expect letters(tab, ".standing") == "HORN"
  expect becomes_true(15s, () => tab.is_visible("Charge!"))
  expect tab.count(css(".result")) == 3 and tab.is_focused("Your word")
}

test "the commentary names a blank stone by its shape" {
  bout = fight([:blank(:slanted), :blank(:slanted), :blank(:round), :letter('E')], "JAWN")
  expect List.filled_by(5, struck => commentary(bout, struck)) == [
    "Your horn charges JAWN!",
    "Your slanted stone beats round J",
    "Your slanted stone and slanted A both fall",
    "Your slanted stone and slanted W both fall",
    "Your round stone falls to slanted N",
  ]
  expect commentary(bout, 5) == "Your straight E beats slanted N. Your horn wins!"
}

test "keys don't change the word while it fights, and Escape skips to the end" {
  tab = open_game()
  spell(tab, "ram")
  tab.press("enter")
  spell(tab, "p")
  tab.press("backspace")
  tab.press("backspace")
  tab.press("enter")
  tab.press("escape")
  expect letters(tab, ".slots") == "RAM" and tab.count(css(".tried button")) == 1
}

test "one bout can be watched again, and faster" {
  tab = open_game()
  spell(tab, "horn")
  tab.click("Charge!")
  tab.click("Skip")
  tab.click("Watch the bout against JAW again")
  expect tab.is_visible("HORN charges JAW!")
  tab.click("Faster")
  wait(3500ms)
  expect tab.is_visible("Charge!") and tab.count(css(".tried button")) == 1
}

test "Skip is on a small phone's screen through all three bouts" {
  set_time_limit(2m)
  tab = open_game()
  tab.resize(360, 640)
  spell(tab, "horn")
  tab.press("enter")
  for bout in ["1 of 3: HORN against BOG", "2 of 3: HORN against JAW", "3 of 3: HORN against VEX"] {
    expect becomes_true(10s, () => tab.is_visible("Bout {bout}"))
    skip = tab.bounding_box("Skip")
    expect 0.0 <= skip.y and skip.y + skip.height <= 640.0
  }
}

fn overlap(a: BoundingBox, b: BoundingBox) -> Bool {
  a.x < b.x + b.width and b.x < a.x + a.width and a.y < b.y + b.height and b.y < a.y + a.height
}

// Earlier tries make the page longer, and tapping Charge! then scrolls it.
test "Skip is in sight and covers no letters, on six screens and after many tries" {
  set_time_limit(2m)
  tab = open_game()
  tried = words.all.filter(word => word.size == 5)[..each(0, 20)]
  save = `{"records":{"daily 2027-03-01":{"tried":` + json.encode(tried) + "}}}"
  tab.store(:local, "progress", save)
  tab.click("Daily")
  for (width, height) in [
    (320, 568), (360, 640), (390, 844), (768, 1024), (800, 600), (1280, 800),
  ] {
    tab.resize(width, height)
    tab.click("Clear")
    spell(tab, "horns")
    tab.click("Charge!")
    wait(2s)
    skip = tab.bounding_box("Skip")
    expect 0.0 <= skip.y and skip.y + skip.height <= F64(height)
    expect not tab.bounding_boxes(css("canvas, .tile, h2, .tried")).any(box => overlap(box, skip))
    tab.click("Skip")
  }
}
