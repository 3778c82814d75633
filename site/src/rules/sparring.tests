import ./draft { Stone, stones_of }
import ./words

fn sparring_at_first_stop(stones: [Stone]) -> Visit {
  var visit = Visit(:trail(1), Progress())
  visit.start_with(stones)
  visit.set_sparring(true)
  visit
}

test "a word fights as its sparring showed, whichever of its letters were blank" (
  pick: u16,
  blanks: u8,
) {
  herd = Herd.of(["AXE", "THUD", "STOMP"], 4, words.all) else panic("this herd can be beaten")
  word = herd.playable[pick % herd.playable.size]
  var stones = stones_of(word)
  for index in 0..stones.size {
    if (blanks >> index) & 1 == 1 { stones[index] = :blank(stones[index].shape()) }
  }

  sparred = bouts(sparring_at_first_stop(stones), herd, Progress())
  charge = herd.charge(word) else panic("that word is listed")
  expect sparred.map(bout => (bout.clashes, bout.fallen, bout.outcome))
    == charge.bouts.map(bout => (bout.clashes, bout.fallen, bout.outcome))
}
