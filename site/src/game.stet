// The state of the game at one herd, and what the player can do there.
import ./address_bar
import ./playback
import ./rules/bout { Bout, Word }
import ./rules/draft { Stone, matches, stones_of, spelled_by }
import ./rules/herd { Charge }
import ./rules/hints { hints_for }
import ./rules/sparring
import ./rules/trail { Place }
import ./rules/visit { Visit }
import ./save { Entry }
import ./sound
import ./stage/lineup { Lineup }

var current = Visit(address_bar.arrival.place, save.progress)
pub live place = @current.place
pub live stones = @current.stones
pub live is_cut_short = @current.cut_short != :no

// A charge is recorded as soon as it's sent. While it plays, the page goes on showing the progress
// from before it, so as not to give away the ending.
pub live progress = if playback.is_in_bout { playback.progress_before_show } else { save.progress }

pub live herd = @place.herd()
pub live record = @progress.at(@place)

pub live fitting_words: List<Word> = if @stones.is_empty() {
  []
} else {
  matches(@stones, @herd.playable)
}

// What would happen if the draft were sent. It's none unless the draft is a playable word.
live prospect: Charge? = if spelled_by(@stones) is some(word) { @herd.charge(word) } else { none }
pub live can_charge = @prospect is not none

// How the draft fared, if it's a word that has been sent.
pub live verdict: Charge? = if @prospect is some(charge) and @record.has_settled(charge) {
  charge
} else {
  none
}

pub live must_pay_to_spar = @progress.must_pay_to_spar(@place)
pub live is_sparring = sparring.is_on(@current, @progress)

// How an unsent draft would fare. A charge that's playing out isn't given away.
pub live sparred: List<Bout> = if @verdict is none and not playback.is_playing {
  sparring.bouts(@current, @herd, @progress)
} else {
  []
}

// The bouts whose results the rivals' rows show, whether they were sent or sparred.
pub live bouts: List<Bout> = @verdict?.bouts else @sparred

// A victory takes the keyboard's place, so it isn't shown for a word that's still being typed.
live is_triumphant = not @current.is_typing and @verdict?.is_victory() == true
pub live winning_word: Word? = if @is_triumphant { @verdict?.word } else { none }

live all_hints = hints_for(@herd)
pub live hints_given: List<Stone> = @all_hints[..min(@record.hints, @all_hints.size)]
pub live has_more_hints = @record.hints < @all_hints.size

pub live lineup = Lineup {
  horn: @stones,
  limit: @herd.limit,
  rivals: @herd.rivals,
  outcomes: @verdict?.outcomes() else [],
}

pub fn add_stone(stone: Stone) {
  if @current.add(stone, @record.tried) { sound.stone(stone.shape()) }
}

// Returns whether this Enter may act. The first one after a word was cut short may not, and noting
// it lets the next one through, so call this just once for each press.
pub fn note_enter(key: KeyEvent) -> Bool { @current.note_enter(key.repeat) }

pub fn remove_stone() { @current.remove_last() }
pub fn clear_slots() { @current.start_with([]) }
pub fn choose(word: Word) { @current.start_with(stones_of(word)) }

fn add_to_record(entry: Entry) {
  if save.add(entry, @place) { address_bar.follow_entry(entry, @place) }
}

pub fn take_hint() {
  add_to_record(:hint)
  use_hints()
}

pub fn use_hints() { @current.start_with(@hints_given) }

pub fn toggle_sparring() {
  if @is_sparring {
    @current.set_sparring(false)
    return
  }

  if @must_pay_to_spar { add_to_record(:sparring_price) }
  @current.set_sparring(true)
}

pub fn send_word() {
  charge = copy (@prospect else return)

  // The show begins first, so that the progress which it holds still is without this charge.
  playback.play(charge, 0, charge.bouts.size - 1)
  add_to_record(:charge(charge))
  @current.note_sent()
}

pub fn replay(index: Size) {
  charge = copy (@verdict else return)
  playback.play(charge, index, index)
}

pub fn step_through(index: Size) {
  if @bouts.is_empty() { return }
  playback.start_stepping(@bouts, index)
}

// A view calls `travel.go_to`, which also sees to the address and the focus.
pub fn visit(destination: Place) {
  playback.stop()
  @current = @current.toward(destination, save.progress)
}
