// The state of the game, and everything that the player can do to it.
import ./playback
import ./rules/bout { Word }
import ./rules/draft { Slot, matches, slots_of, spelled_by }
import ./rules/herd { Charge }
import ./rules/progress { Progress }
import ./rules/trail { Place }
import ./stage/lineup { Lineup }

var saved = Progress {}
pub var place = Place.trail(1)
pub var slots: List<Slot> = []

// A charge is recorded as soon as it's sent. While it plays, the page goes on showing the progress
// from before it, so as not to give away the ending.
var progress_before_show = Progress {}
pub live progress = if playback.show is none { @saved } else { @progress_before_show }

pub live herd = @place.herd()
pub live record = @progress.at(@place)

pub live fitting_words: List<Word> = if @slots.is_empty() {
  []
} else {
  matches(@slots, @herd.playable)
}

// What would happen if the draft were sent. It's none unless the draft is a playable word.
live prospect: Charge? = if spelled_by(@slots) is some(word) { @herd.charge(word) } else { none }
pub live can_charge = @prospect is not none

// The page shows how a word fares only once it has been sent.
pub live verdict: Charge? = if @prospect is some(charge) and @record.tried.has(charge.word) {
  charge
} else {
  none
}

pub live lineup = Lineup {
  horn: @slots,
  limit: @herd.limit,
  rivals: @herd.rivals,
  outcomes: @verdict?.outcomes() else [],
}

pub fn add_slot(slot: Slot) {
  // Typing after a word that was sent and can't grow begins the next word.
  if @verdict is not none and @slots.size == @herd.limit { @slots = [] }
  if @slots.size < @herd.limit { @slots.push(slot) }
}

pub fn remove_slot() { _ = @slots.pop() }
pub fn clear_slots() { @slots = [] }
pub fn choose(word: Word) { @slots = slots_of(word) }

pub fn send_word() {
  charge = copy (@prospect else return)
  @progress_before_show = @saved
  @saved.note_charge(@place, charge)
  playback.play(charge, 0, charge.bouts.size - 1)
}

pub fn replay(index: Size) {
  charge = copy (@verdict else return)
  @progress_before_show = @saved
  playback.play(charge, index, index)
}
