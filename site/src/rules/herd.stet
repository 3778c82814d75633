// A herd is three rivals and a limit on the length of the word that's sent against them.
import ./bout { Bout, Outcome, Word, beats, fight, outcome_of }
import ./draft { stones_of }

pub const size = 3

// The brief asks that "several" words can beat each herd.
pub const fewest_winners = 5

pub fn beats_all(word: Word, rivals: [Word]) -> Bool {
  claim result == every rival in rivals { outcome_of(word, rival) == :won }

  rivals.all(rival => beats(word, rival))
}

fn are_three_different(rivals: [Word]) -> Bool {
  rivals is [a, b, c] and a != b and a != c and b != c
}

// Only `Herd.of` can make one, so a herd that can't be beaten can't exist.
pub type Herd {
  pub readonly rivals: List<Word>,
  pub readonly limit: Size,
  pub readonly playable: List<Word>,  // These are the listed words within the limit.
  pub readonly winners: List<Word>,
  pub readonly hinted: Word,  // The hints give away this word's shapes.
}
  claim @rivals.size == size
  claim every later in 0..@rivals.size {
    every earlier in 0..later { @rivals[earlier] != @rivals[later] }
  }
  claim every word in @playable { word.size <= @limit }
  // The winners are exactly the playable words that beat every rival.
  claim every word in @winners { @playable.has(word) and beats_all(word, @rivals) }
  claim every word in @playable {
    if beats_all(word, @rivals) { @winners.has(word) }
  }
  // There are several, and none is counted twice.
  claim @winners.size >= 5
  claim every later in 0..@winners.size {
    every earlier in 0..later { @winners[earlier] != @winners[later] }
  }
  claim @winners.has(@hinted)

// Whether these are different listed words, each within the limit and able to beat every rival.
spec fn all_win(chosen: [Word], rivals: [Word], limit: Size, listed: [Word]) -> Bool {
  chosen.all_distinct(word => word) and every word in chosen {
    listed.has(word) and word.size <= limit and beats_all(word, rivals)
  }
}

// Returns none unless there are three different rivals, and enough of the listed words can beat
// them.
pub fn Herd.of(rivals: [Word], limit: Size, listed: [Word]) -> Herd? {
  claim if result is some(herd) {
    herd.rivals == rivals
      and herd.limit == limit
      and herd.playable == listed.filter(word => word.size <= limit)
  }

  // Three different rivals are refused only if there aren't five words that beat them.
  claim if result is none and rivals.size == 3 and rivals.all_distinct(rival => rival) {
    every chosen: List<Word> {
      if all_win(chosen, rivals, limit, listed) { chosen.size < 5 }
    }
  }

  if not are_three_different(rivals) { return none }
  playable = listed.filter(word => word.size <= limit)
  var winners = List<Word>()
  for word in playable {
    if beats_all(word, rivals) and not winners.has(word) { winners.push(word) }
  }

  prove every chosen: List<Word> {
    if all_win(chosen, rivals, limit, listed) { chosen.size <= winners.size }
  } by {
    if all_win(chosen, rivals, limit, listed) { pigeonhole(chosen, word => word, winners) }
  }

  if winners.size < fewest_winners { return none }

  // A shortest winner takes the fewest hints to give away.
  hinted = copy (winners.min_by(word => word.size) else panic("there are several winners"))
  Herd { rivals, limit, playable, winners, hinted }
}

// The same herd, with more words to send against it.
pub fn Herd.with_words(self, added: [Word]) -> Herd {
  claim result.rivals == @rivals and result.limit == @limit and result.hinted == @hinted
  claim is_permutation(result.playable, @playable + added.filter(word => word.size <= @limit))
  claim every i in 1..result.playable.size { result.playable[i - 1] <= result.playable[i] }

  listed = (@playable + added.filter(word => word.size <= @limit)).sorted()
  wider = Herd.of(@rivals, @limit, listed) else panic("the old winners still win")
  Herd { ..wider, hinted: @hinted }
}

// One word's bouts against the whole herd. The word starts each of them whole. Other files can't
// make or change one, so a victory can't leave a rival out.
pub type Charge { pub readonly word: Word, pub readonly bouts: List<Bout> }
  claim @bouts.size == 3
  claim every bout in @bouts { bout.hero == stones_of(@word) }

pub fn Charge.outcomes(self) -> List<Outcome> {
  claim result.size == @bouts.size
  claim every i, bout in @bouts { result[i] == outcome_of(@word, bout.rival) }

  @bouts.map(bout => bout.outcome)
}

pub fn Charge.is_victory(self) -> Bool {
  claim result == every bout in @bouts { outcome_of(@word, bout.rival) == :won }

  @bouts.all(bout => bout.outcome == :won)
}

// Returns none for a word that isn't listed, or is too long.
pub fn Herd.charge(self, word: Word) -> Charge? {
  claim (result is not none) == @playable.has(word)
  claim if result is some(charge) { charge.word == word and charge.bouts.size == size }
  claim if result is some(charge) {
    every i, bout in charge.bouts {
      bout.hero == stones_of(word) and bout.rival == @rivals[i] and bout.follows_the_rules()
    }
  }

  claim if result is some(charge) { charge.is_victory() == @winners.has(word) }

  if not @playable.has(word) { return none }
  Charge { word, bouts: @rivals.map(rival => fight(stones_of(word), rival)) }
}
