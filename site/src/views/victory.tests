import test_tabs { css, wait }
import ../helpers { SavedRecord, letters, open_game, open_game_at, open_game_at_stop, results }
import ../helpers { send, send_draft, spell, stars_in_reach, stars_won, store_save, tries }

with test_tabs

test "a word that beats all three wins three stars, and leads on to the next herd" {
  tab = open_game()
  send(tab, "able")
  expect tab.is_visible("ABLE outlasts the whole herd!") and stars_won(tab) == 3
  expect tab.has_text(css(".victory"), "557 of the 2,074 words")
  expect results(tab)
    == ["Beaten, with ABLE to spare", "Beaten, with LE to spare", "Beaten, with LE to spare"]
  tab.press("enter")
  expect letters(tab, ".rivals") == "FOGKEGJOLT" and letters(tab, ".slots") == ""
  expect tries(tab) == []
}

test "an added word wins, and is counted, like any other" {
  tab = open_game()
  send(tab, "seen")
  expect tab.is_visible("SEEN outlasts the whole herd!") and stars_won(tab) == 3
  expect results(tab)
    == ["Beaten, with N to spare", "Beaten, with EEN to spare", "Beaten, with EN to spare"]
  expect tab.has_text(css(".victory"), "557 of the 2,074 words within the limit can do it.")
}

test "a miss costs a star once it has played out, and a reload doesn't dodge it" {
  tab = open_game()
  spell(tab, "horn")
  tab.press("enter")
  expect stars_in_reach(tab) == 3
  tab.reload()
  expect stars_in_reach(tab) == 2 and letters(tab, ".slots") == "HORN"
  send(tab, "able")
  expect stars_won(tab) == 2
}

test "more words can be tried after a win, at no cost" {
  tab = open_game()
  send(tab, "ace")
  send(tab, "horn")
  expect not tab.is_visible("ACE outlasts the whole herd!") and stars_in_reach(tab) == 3
  tab.click("Next herd")
  tab.reload()
  expect letters(tab, ".rivals") == "FOGKEGJOLT"
}

test "a word that begins with an earlier winner can be typed to its end" {
  tab = open_game()
  send(tab, "ace")
  spell(tab, "ace")
  expect tab.is_visible("ACE has already beaten the whole herd.")
  spell(tab, "s")
  send_draft(tab)
  expect tab.is_visible("ACES outlasts the whole herd!")
}

test "two tabs that play at the same time keep each other's words" {
  (first, second) = (open_game(), open_game())
  spell(first, "horn")
  first.press("enter")
  send(second, "able")
  first.click("Skip")
  for tab in [first, second] {
    expect tries(tab) == ["HORN", "ABLE"] and stars_in_reach(tab) == 2
  }
}

test "the game goes on when nothing can be saved" {
  tab = open_game()
  tab.set_storage_full(true)
  send(tab, "able")
  expect tab.is_visible("ABLE outlasts the whole herd!")
}

test "a save with no sound record starts the trail afresh" {
  tab = open_game()
  save = each(`{"records":{"trail 1":{"tried":["??"],"stars":9}}}`, `{"records":{"trail 1":{"sta`)
  store_save(tab, save)
  tab.reload()
  expect letters(tab, ".rivals") == "BOGJAWVEX" and stars_in_reach(tab) == 3
}

test "one damaged record doesn't cost the stars of other herds" {
  tab = open_game()
  damaged = `"daily 2027-01-01":{"tried":["horn"]}`
  store_save(tab, `{"records":{"trail 1":{"stars":3},` + damaged + "}}")
  tab.reload()
  expect tab.is_visible("Herd 2 of 24")
  send(tab, "horn")
  tab.reload()
  tab.click("Trail")
  expect tab.is_visible("3 of 72 stars")
}

test "sound records are kept, however another is damaged and wherever it stands among them" {
  tab = open_game()
  tab.click("Trail")
  for damaged in [
    `{"tried":["horn"]}`, `{"tried":[""]}`, `{"tried":"HORN"}`, `{"stars":0}`, `{"stars":4}`,
    `{"stars":"3"}`, `{"hints":-1}`, `{"hints":1e99}`, `null`, `[]`,
  ] {
    for position in 0..=2 {
      var records: List<Text> = [`"trail 1":{"stars":3}`, `"trail 3":{"stars":2}`]
      records.insert(position, `"trail 2":` + damaged)
      store_save(tab, none)
      expect tab.is_visible("0 of 72 stars")
      store_save(tab, `{"records":{` + records.join(",") + "}}")
      expect tab.is_visible("5 of 72 stars")
    }
  }
}

test "a saved word that's longer than the limit isn't put on the horn" {
  tab = open_game_at_stop(1, record: SavedRecord { tried: [each("HORNS", "ZZZZZZZZZ")] })
  expect letters(tab, ".slots") == ""
  spell(tab, "hornets")
  tab.press("backspace")
  expect letters(tab, ".slots") == "HOR"
}

test "a daily result can be copied, with a link and without the word" {
  tab = open_game()
  tab.click("Daily")
  while tab.is_visible("Hint") { tab.click("Hint") }
  tab.press("enter")
  word = letters(tab, ".slots")
  send_draft(tab)
  tab.click("Copy result")
  copied = tab.copied() else panic("nothing was copied")
  expect copied.contains(" ⭐\n🟩🟩🟩\n")
    and copied.ends_with("/?herd=2027-03-01")
    and not copied.contains(word)
  tab.click("Back to the trail")
  expect tab.is_visible("Herd 1 of 24")
}

test "a copied result's link carries its date, even when the address doesn't" {
  tab = open_game_at("/?herd=daily")
  send(tab, "beach")
  expect stars_won(tab) == 3
  tab.click("Daily")
  expect tab.address() == "/?herd=daily"
  tab.click("Copy result")
  copied = tab.copied() else panic("nothing was copied")
  expect copied.starts_with("Locking Horns: Daily 2027-03-01 ⭐⭐⭐\n")
  expect copied.ends_with("/?herd=2027-03-01")
  tab.click("Trail")
  expect tab.is_visible("0 of 72 stars")
}

test "a result that's copied on a later day links to its own herd" {
  tab = open_game_at("/?herd=daily")
  send(tab, "beach")
  tab.close()
  wait(72h)
  later = open_game_at("/?from=friend&herd=2027-03-01#top")
  later.click("Copy result")
  expect later.copied()
    == "Locking Horns: Daily 2027-03-01 ⭐⭐⭐\n🟩🟩🟩\nhttps://page.test/?herd=2027-03-01"
}
