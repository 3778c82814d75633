// Hints give away the shapes of one winning word, from the front, one at a time.
import ./bout { Word, shapes_in }
import ./draft { Stone, begins_with }
import ./herd { Herd }
import ./shapes { shape_of }

// All of a herd's hints, in the order that they're given.
pub fn hints_for(herd: Herd) -> List<Stone> {
  // Hints never mislead. Some word fits them all, and any playable word that does is a winner.
  claim any word in herd.winners { begins_with(word, result) }
  claim every word in herd.playable {
    if begins_with(word, result) { herd.winners.has(word) }
  }

  claim result.size <= herd.limit

  winner = herd.hinted
  hints: List<Stone> = winner.bytes.map(letter => :blank(shape_of(letter)))
  prove every word in herd.playable {
    if begins_with(word, hints) { herd.winners.has(word) }
  } by {
    lookalike_wins(herd, winner, word, hints)
  }

  hints
}

proof fn lookalike_wins(herd: Herd, winner: Word, word: Word, hints: [Stone]) {
  require herd.winners.has(winner) and herd.playable.has(word)
  require hints.size == winner.size
    and every i, hint in hints { hint == :blank(shape_of(winner[i])) }
  claim if begins_with(word, hints) { herd.winners.has(word) }

  if begins_with(word, hints) {
    bout.winning_shapes_win(shapes_in(winner), shapes_in(word), shapes_in(herd.rivals[0]), 0, 0)
    bout.winning_shapes_win(shapes_in(winner), shapes_in(word), shapes_in(herd.rivals[1]), 0, 0)
    bout.winning_shapes_win(shapes_in(winner), shapes_in(word), shapes_in(herd.rivals[2]), 0, 0)
  }
}

test "the hints are the shapes of the first of the shortest winners" {
  listed: List<Word> = ["BOMB", "COAT", "COW", "CUBS", "DOG", "MAN"]
  found = Herd.of(["HIT", "LIFT", "THE"], 4, listed) else panic("five words beat this herd")
  expect hints_for(found) == [:blank(:round), :blank(:round), :blank(:slanted)]
}

test "a shorter winner that's added later doesn't change the hints" {
  listed: List<Word> = ["BOMB", "COAT", "CUBS", "DOGS", "DUCK"]
  found = Herd.of(["HIT", "LIFT", "THE"], 4, listed) else panic("five words beat this herd")
  wider = found.with_words(["MAN", "COD", "ABACK"])
  expect wider.winners == ["BOMB", "COAT", "COD", "CUBS", "DOGS", "DUCK"]
  expect hints_for(wider) == [:blank(:round), :blank(:round), :blank(:slanted), :blank(:round)]
}
