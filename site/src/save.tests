import test_tabs
import ./helpers { SavedRecord, letters, open_game, open_game_at_stop, send, send_draft, spell }
import ./helpers { stars_in_reach, stones, store_save, tries }

with test_tabs

test "two tabs that play at the same time keep each other's words" {
  (first, second) = (open_game(), open_game())
  spell(first, "horn")
  first.press("enter")
  send(second, "able")
  first.click("Skip")
  for tab in [first, second] {
    expect tries(tab) == ["HORN", "ABLE"] and stars_in_reach(tab) == 2
  }
}

test "the game goes on when nothing can be saved" {
  tab = open_game()
  tab.set_storage_full(true)
  send(tab, "able")
  expect tab.is_visible("ABLE outlasts the whole herd!")
}

test "a save with no sound record starts the trail afresh" {
  tab = open_game()
  save = each(`{"records":{"trail 1":{"tried":["??"],"stars":9}}}`, `{"records":{"trail 1":{"sta`)
  store_save(tab, save)
  tab.reload()
  expect letters(tab, ".rivals") == "BOGJAWVEX" and stars_in_reach(tab) == 3
}

test "one damaged record doesn't cost the stars of other herds" {
  tab = open_game()
  damaged = `"daily 2027-01-01":{"tried":["horn"]}`
  store_save(tab, `{"records":{"trail 1":{"stars":3},` + damaged + "}}")
  tab.reload()
  expect tab.is_visible("Herd 2 of 24")
  send(tab, "horn")
  tab.reload()
  tab.click("Trail")
  expect tab.is_visible("3 of 72 stars")
}

test "sound records are kept, however another is damaged and wherever it stands among them" {
  tab = open_game()
  tab.click("Trail")
  for damaged in [
    `{"tried":["horn"]}`, `{"tried":[""]}`, `{"tried":"HORN"}`, `{"stars":0}`, `{"stars":4}`,
    `{"stars":"3"}`, `{"hints":-1}`, `{"hints":1e99}`, `null`, `[]`,
  ] {
    for position in 0..=2 {
      var records: List<Text> = [`"trail 1":{"stars":3}`, `"trail 3":{"stars":2}`]
      records.insert(position, `"trail 2":` + damaged)
      store_save(tab, none)
      expect tab.is_visible("0 of 72 stars")
      store_save(tab, `{"records":{` + records.join(",") + "}}")
      expect tab.is_visible("5 of 72 stars")
    }
  }
}

test "a saved word that's longer than the limit isn't put on the horn" {
  tab = open_game_at_stop(1, record: SavedRecord { tried: [each("HORNS", "ZZZZZZZZZ")] })
  expect letters(tab, ".slots") == ""
  spell(tab, "hornets")
  tab.press("backspace")
  expect letters(tab, ".slots") == "HOR"
}

test "a winning word that's saved without stars opens nothing until it's sent again" {
  tab = open_game_at_stop(1, record: SavedRecord { tried: ["ACE"] })
  expect letters(tab, ".slots") == "ACE" and not tab.is_visible("Next herd")
  send_draft(tab)
  tab.click("Next herd")
  expect tab.is_visible("Herd 2 of 24")
}

test "a save with more hints than the herd has shows just the ones that there are" {
  tab = open_game_at_stop(1, record: SavedRecord { hints: 99 })
  expect stones(tab, ".hints") == ["slanted", "round", "straight"] and not tab.is_visible("Hint")
}
