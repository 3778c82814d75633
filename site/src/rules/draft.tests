fn typed(keys: Str) -> List<Stone> { keys.char_list().filter_map(key => stone_for_key("{key}")) }

test "a key is a letter in either case, or a shape, or nothing" {
  expect stone_for_key("h") == :letter('H') and stone_for_key("H") == :letter('H')
  expect typed("123") == [:blank(:round), :blank(:straight), :blank(:slanted)]
  for key in ["", "0", "4", " ", "é", "Enter", "["] { expect stone_for_key(key) is none }
}

test "only letters spell a word" {
  expect spelled_by(typed("horn")) == "HORN"
  expect spelled_by(typed("h1rn")) is none and spelled_by([]) is none
  expect stones_of("HORN") == typed("horn")
}

test "shapes and letters can be mixed, and an exact fit comes first" {
  listed: List<Word> = ["HARE", "HOG", "HORN", "HORNS", "HURT", "TORN"]
  expect matches(typed("h11"), listed) == ["HOG", "HORN", "HURT", "HORNS"]
  expect matches(typed("2113"), listed) == ["HORN", "TORN", "HORNS"]
  expect matches(typed("hogs"), listed).is_empty()
}
