import ./bout { fight }

// Against TILT, a word wins if it begins with a round letter, and MAN loses.
fn charge(word: Word) -> Charge { Charge { word, bouts: [fight(word, "TILT")] } }

fn stars_for(tried: [Word], hints: Size) -> Stars? {
  var record = Record { hints }
  for word in tried { record.note_charge(charge(word)) }
  record.stars
}

test "misses and hints cost stars alike" {
  expect stars_for(["CUB"], 0) == 3
  expect stars_for(["MAN", "CUB"], 0) == 2 and stars_for(["MAN", "CUB"], 1) == 2
  expect stars_for(["MAN", "YAK", "CUB"], 1) == 1 and stars_for(["CUB"], 9) == 1
  expect stars_for(["MAN", "YAK"], 0) is none
}

test "a repeated miss counts once, and a miss after the win doesn't count" {
  expect stars_for(["MAN", "MAN", "MAN", "CUB"], 0) == 2
  expect stars_for(["CUB", "MAN", "YAK", "DOG"], 0) == 3
}

test "the trail opens one stop at a time, and ends at the last" {
  var progress = Progress {}
  progress.note_charge(:trail(1), charge("MAN"))
  expect progress.frontier() == 1 and progress.trail_stars() == 0
  progress.note_charge(:trail(1), charge("CUB"))
  expect progress.frontier() == 2 and progress.trail_stars() == 2
  for stop in 2..=last_stop { progress.note_charge(:trail(stop), charge("CUB")) }
  expect progress.frontier() == 24 and progress.trail_stars() == 71
}
