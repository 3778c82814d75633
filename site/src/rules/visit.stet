// Where the player is, and the draft that they're building there. The two are one value, so that
// nothing can leave a draft at a herd whose limit it's over.
import ./bout { Word }
import ./draft { Stone, stones_of }
import ./progress { Progress }
import ./trail { Place }

// Whether the word was cut short, by a letter that had no room, and if so, whether Enter has been
// pressed since.
pub type CutShort = no | before_enter | after_enter

pub type Visit {
  pub readonly place: Place,
  pub readonly stones: List<Stone>,
  // This is true from a typed or deleted letter until the draft is sent or replaced. Meanwhile, any
  // word that the draft spells may be only the start of a longer one.
  pub readonly is_typing: Bool = false,
  pub readonly cut_short: CutShort = :no,
  pub readonly is_sparring: Bool = false,
}
  claim @stones.size <= @place.limit()
  // Only a full draft that's being typed can be cut short.
  claim if @cut_short != :no { @stones.size == @place.limit() and @is_typing }
  claim every method { @place == old @place }

// This is the only way to a herd. Asking for one that isn't open leads to the furthest that is.
pub fn Visit.new(asked: Place, progress: Progress) -> Visit {
  claim progress.is_open(result.place) and result.cut_short == :no and not result.is_sparring
  claim result.place == if progress.is_open(asked) { asked } else { :trail(progress.frontier()) }

  // A player who comes back to a herd finds the last new word that they sent against it.
  claim match progress.at(result.place).tried.last() {
    some(word) if word.size <= result.place.limit() => result.stones == stones_of(word)
    else => result.stones.is_empty()
  }

  // That word isn't being typed, so a letter starts a new one.
  claim not result.is_typing

  place: Place = if progress.is_open(asked) { asked } else { :trail(progress.frontier()) }
  var visit = Visit { place, stones: [] }
  if progress.at(place).tried.last() is some(word) { visit.start_with(stones_of(word)) }
  visit
}

// The visit that follows this one, when the player asks for a herd.
pub fn Visit.toward(self, asked: Place, progress: Progress) -> Visit {
  spec fresh = Visit(asked, progress)

  // A player who ends up where they were keeps their draft.
  claim result == if fresh.place == @place { self } else { fresh }

  next = Visit(asked, progress)
  if next.place == @place { self } else { next }
}

fn Visit.is_full(self) -> Bool { @stones.size == @place.limit() }

// Returns false if there's no room. `sent` has the words that were sent against this herd, and
// typing begins a new word after any of those.
pub fn Visit.add(edit self, stone: Stone, sent: [Word]) -> Bool {
  spec had_room = old @stones.size < (old @place).limit()
  spec was_sent = any word in sent { old @stones == stones_of(word) }

  // A word that's being typed is never thrown away, and a new one never runs on from a sent one.
  claim if old @is_typing or not was_sent {
    result == had_room and @stones == (if had_room { old @stones + [stone] } else { old @stones })
  } else {
    result and @stones == [stone]
  }

  claim @is_typing
  claim @cut_short == if result { :no } else { :before_enter }

  if not @is_typing and sent.any(word => stones_of(word) == @stones) { @stones = [] }
  @is_typing = true
  if @is_full() {
    @cut_short = :before_enter
    return false
  }

  @stones.push(stone)
  true
}

// Counts a press of Enter, and returns whether it may act. `is_repeat` says that the key is being
// held down.
pub fn Visit.note_enter(edit self, is_repeat: Bool) -> Bool {
  spec was = old @cut_short

  // A key that's held down may have been pressed for something else, so it picks and sends nothing.
  claim if is_repeat { not result }

  // One press never acts on a word that was cut short. A second one does.
  claim if not is_repeat { result == (was != :before_enter) }
  claim @cut_short == if was == :before_enter and not is_repeat { :after_enter } else { was }
  claim @stones == old @stones and @is_typing == old @is_typing

  if is_repeat { return false }
  if @cut_short != :before_enter { return true }
  @cut_short = :after_enter
  false
}

pub fn Visit.remove_last(edit self) {
  claim @stones == (old @stones)[..max(old @stones.size - 1, 0)]
    and @is_typing
    and @cut_short == :no

  _ = @stones.pop()
  @is_typing = true
  @cut_short = :no
}

pub fn Visit.note_sent(edit self) {
  claim @stones == old @stones and not @is_typing and @cut_short == :no

  @is_typing = false
  @cut_short = :no
}

pub fn Visit.set_sparring(edit self, is_on: Bool) {
  claim @is_sparring == is_on
  claim @stones == old @stones and @is_typing == old @is_typing and @cut_short == old @cut_short

  @is_sparring = is_on
}

// Replaces the draft. A save can hold a word of any length, and one that's too long leaves it
// empty.
pub fn Visit.start_with(edit self, stones: [Stone]) {
  claim if stones.size <= @place.limit() { @stones == stones } else { @stones.is_empty() }
  claim not @is_typing and @cut_short == :no and @is_sparring == old @is_sparring

  @stones = if stones.size <= @place.limit() { stones } else { [] }
  @is_typing = false
  @cut_short = :no
}

test "a draft stops at the limit, and has room again once a letter is deleted" {
  var visit = Visit(:trail(1), Progress())
  visit.start_with(stones_of("RAM"))
  expect visit.add(:letter('S'), []) and not visit.add(:blank(:round), [])
  visit.remove_last()
  expect visit.add(:letter('P'), []) and visit.stones == stones_of("RAMP")
}
