import time { Date }
import ./dare { Dare }
import ./herd { Herd }

// Against this herd, a word wins if it begins with a round letter, and MAN and YAK lose.
fn charge(word: Word) -> Charge {
  listed: List<Word> = ["COD", "COG", "CUB", "CUP", "DOG", "MAN", "YAK"]
  Herd.of(["HIT", "LIFT", "TILT"], 3, listed)?.charge(word) else panic("that word isn't listed")
}

fn stars_for(tried: [Word], hints: Size) -> Stars? {
  var record = Record { hints }
  for word in tried { record.note_charge(charge(word)) }
  record.stars
}

test "misses and hints cost stars alike" {
  expect stars_for(["CUB"], 0) == 3
  expect stars_for(["MAN", "CUB"], 0) == 2 and stars_for(["MAN", "CUB"], 1) == 2
  expect stars_for(["MAN", "YAK", "CUB"], 1) == 1 and stars_for(["CUB"], 9) == 1
  expect stars_for(["MAN", "YAK"], 0) is none
}

test "a repeated miss counts once, and a miss after the win doesn't count" {
  expect stars_for(["MAN", "MAN", "MAN", "CUB"], 0) == 2
  expect stars_for(["CUB", "MAN", "YAK", "DOG"], 0) == 3
}

test "sparring is free at the first three stops and at a beaten herd, and leaves no trace there" {
  var progress = Progress()
  progress.note_charge(:trail(5), charge("CUB"))
  before = progress
  expect [1, 2, 3, 5].all(stop => not progress.must_pay_to_spar(:trail(stop)))
  for stop in [1, 2, 3, 5] { expect not progress.pay_to_spar(:trail(Stop(stop))) }
  expect progress == before
}

test "elsewhere, sparring counts as two misses, once for each herd" {
  day = Place.daily(Date.parse("2027-03-01") else panic("that isn't a date"))
  place = each(Place.trail(4), day)
  var progress = Progress()
  expect progress.pay_to_spar(place) and not progress.pay_to_spar(place)
  expect progress.at(place).stars_in_reach() == 2 and progress.must_pay_to_spar(:trail(5))
  progress.note_hint(place)
  expect progress.at(place).stars_in_reach() == 1 and not progress.must_pay_to_spar(place)
}

test "a price that's been paid is read from a save, and an older save has paid none" {
  save = `{"records":{"trail 4":{"has_paid_to_spar":true},"trail 5":{"tried":["MAN"],"hints":1}}}`
  progress = read_save(save) else panic("that save is sound")
  expect not progress.must_pay_to_spar(:trail(4)) and progress.must_pay_to_spar(:trail(5))
  expect progress.at(:trail(5)).stars_in_reach() == 2
}

test "the trail opens one stop at a time, and ends at the last" {
  var progress = Progress {}
  progress.note_charge(:trail(1), charge("MAN"))
  expect progress.frontier() == 1 and progress.trail_stars() == 0
  progress.note_charge(:trail(1), charge("CUB"))
  expect progress.frontier() == 2 and progress.trail_stars() == 2
  for stop in 2..=last_stop { progress.note_charge(:trail(stop), charge("CUB")) }
  expect progress.frontier() == 24 and progress.trail_stars() == 71
}

test "stars further along don't open the trail past a stop that's unbeaten" {
  var progress = Progress()
  for stop in [1, 3, 4] { progress.note_charge(:trail(Stop(stop)), charge("CUB")) }
  expect [1, 2, 3, 4, 5].map(stop => progress.is_open(:trail(stop)))
    == [true, true, false, false, false]
}

// Players' browsers hold this text, so a key that's spelled anew would lose their progress.
test "each herd's record is saved under the key that it has always had" {
  day = Place.daily(Date.parse("2027-03-01") else panic("that isn't a date"))
  var progress = Progress()
  progress.note_charge(:trail(12), charge("CUB"))
  progress.note_hint(day)
  progress.note_charge(day, charge("MAN"))
  saved = `{"records":{"trail 12":{"tried":["CUB"],"stars":3},`
    + `"daily 2027-03-01":{"tried":["MAN"],"hints":1}}}`
  expect read_save(saved) == progress
}

test "a friend's herd is saved under its rivals, in capitals and in their order" {
  var progress = Progress()
  progress.note_hint(:friend(Dare.named("pizza-Taco-curry") else panic("that's a herd")))
  expect read_save(`{"records":{"friend PIZZA-TACO-CURRY":{"hints":1}}}`) == progress
}

test "whatever is saved is read back whole" (progress: Progress) {
  expect read_save(json.encode(progress)) == progress
}
