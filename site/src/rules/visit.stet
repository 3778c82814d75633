// Where the player is, and the draft that they're building there. The two are one value, so that
// nothing can leave a draft at a herd whose limit it's over.
import ./draft { Slot, slots_of }
import ./progress { Progress }
import ./trail { Place }

pub type Visit { pub readonly place: Place, pub readonly slots: List<Slot> }
  claim @slots.size <= @place.limit()
  claim every method { @place == old @place }

// This is the only way to a herd. Asking for one that isn't open leads to the furthest that is.
pub fn Visit.new(asked: Place, progress: Progress) -> Visit {
  claim progress.is_open(result.place)
  claim result.place == if progress.is_open(asked) { asked } else { :trail(progress.frontier()) }

  // A player who comes back to a herd finds the last word that they sent against it.
  claim match progress.at(result.place).tried.last() {
    some(word) if word.size <= result.place.limit() => result.slots == slots_of(word)
    else => result.slots.is_empty()
  }

  place: Place = if progress.is_open(asked) { asked } else { :trail(progress.frontier()) }
  var visit = Visit { place, slots: [] }
  if progress.at(place).tried.last() is some(word) { visit.start_with(slots_of(word)) }
  visit
}

pub fn Visit.is_full(self) -> Bool { @slots.size == @place.limit() }

// Returns false if there's no room.
pub fn Visit.add(edit self, slot: Slot) -> Bool {
  claim result == (old @slots.size < @place.limit())
  claim if result { @slots == old @slots + [slot] } else { @slots == old @slots }

  if @is_full() { return false }
  @slots.push(slot)
  true
}

pub fn Visit.remove_last(edit self) { _ = @slots.pop() }

// Replaces the draft. A save can hold a word of any length, and one that's too long leaves it
// empty.
pub fn Visit.start_with(edit self, slots: [Slot]) {
  claim if slots.size <= @place.limit() { @slots == slots } else { @slots.is_empty() }

  @slots = if slots.size <= @place.limit() { slots } else { [] }
}

test "a draft stops at the limit, and has room again once a letter is deleted" {
  var visit = Visit(:trail(1), Progress())
  visit.start_with(slots_of("RAM"))
  expect visit.add(:letter('S')) and not visit.add(:blank(:round))
  visit.remove_last()
  expect visit.add(:letter('P')) and visit.slots == slots_of("RAMP")
}
