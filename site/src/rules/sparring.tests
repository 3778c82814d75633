import ./draft { Slot, slots_of }
import ./words

fn sparring_at_first_stop(slots: [Slot]) -> Visit {
  var visit = Visit(:trail(1), Progress())
  visit.start_with(slots)
  visit.set_sparring(true)
  visit
}

test "a word fights as its sparring showed, whichever of its letters were blank" (
  pick: u16,
  blanks: u8,
) {
  herd = Herd.of(["AXE", "THUD", "STOMP"], 4, words.all) else panic("this herd can be beaten")
  word = herd.playable[pick % herd.playable.size]
  var slots = slots_of(word)
  for index in 0..slots.size {
    if (blanks >> index) & 1 == 1 { slots[index] = :blank(slots[index].shape()) }
  }

  sparred = bouts(sparring_at_first_stop(slots), herd, Progress())
  charge = herd.charge(word) else panic("that word is listed")
  expect sparred.map(bout => (bout.clashes, bout.fallen, bout.outcome))
    == charge.bouts.map(bout => (bout.clashes, bout.fallen, bout.outcome))
}
