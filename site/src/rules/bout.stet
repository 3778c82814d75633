// A bout between two words. The player's word is the hero, and the other is the rival.
import ./shapes { Letter, shape_of }

pub type Word = Text where it.size >= 1 and it.bytes.all(letter => letter is 'A'..='Z')

// How a clash or a whole bout went for the hero.
pub type Outcome = won | lost | tied

// How many letters each word has lost. Letters fall from the front, so these are also the positions
// of the two letters that meet next.
pub data Fallen { hero: Size = 0, rival: Size = 0 }

pub fn clash(hero: Letter, rival: Letter) -> Outcome {
  claim (result == :tied) == (shape_of(hero) == shape_of(rival))
  claim (result == :won) == match shape_of(hero) {
    :round => shape_of(rival) == :straight
    :straight => shape_of(rival) == :slanted
    :slanted => shape_of(rival) == :round
  }

  (ours, theirs) = (shape_of(hero), shape_of(rival))
  if ours == theirs { :tied } else if ours.prey() == theirs { :won } else { :lost }
}

// The rules as the brief words them: how a bout ends if it goes on from these two positions.
pub spec fn outcome_from(hero: Word, rival: Word, ours: Int, theirs: Int) -> Outcome {
  require 0 <= ours <= hero.size and 0 <= theirs <= rival.size
  decreases hero.size - ours + rival.size - theirs

  if ours == hero.size {
    return if theirs == rival.size { :tied } else { :lost }
  }

  if theirs == rival.size { return :won }
  match clash(hero[ours], rival[theirs]) {
    :won => outcome_from(hero, rival, ours, theirs + 1)
    :lost => outcome_from(hero, rival, ours + 1, theirs)
    :tied => outcome_from(hero, rival, ours + 1, theirs + 1)
  }
}

// Whether the hero has a letter left when the rival has none. This keeps no record of the bout,
// since choosing a herd asks it of thousands of words.
pub fn beats(hero: Word, rival: Word) -> Bool {
  claim result == (outcome_from(hero, rival, 0, 0) == :won)
  claim terminates

  var ours = 0, theirs = 0
  while ours < hero.size and theirs < rival.size {
    invariant outcome_from(hero, rival, ours, theirs) == outcome_from(hero, rival, 0, 0)
    decreases hero.size - ours + rival.size - theirs

    outcome = clash(hero[ours], rival[theirs])
    if outcome != :won { ours += 1 }
    if outcome != :lost { theirs += 1 }
  }

  ours < hero.size
}

pub data Clash { before: Fallen, outcome: Outcome, after: Fallen }

// The record of a bout, which the page plays back. Other files can't make or change one, so every
// bout that a player watches went by the rules.
pub type Bout {
  pub readonly hero: Word,
  pub readonly rival: Word,
  pub readonly clashes: List<Clash>,
  pub readonly fallen: Fallen,
  pub readonly outcome: Outcome,
}
  claim @follows_the_rules()

// The clashes and the outcome are the ones that the rules give for these two words, and a word has
// letters left at the end exactly when it's the winner.
pub spec fn Bout.follows_the_rules(self) -> Bool {
  @outcome == outcome_from(@hero, @rival, 0, 0)
    and (every step in @clashes { is_fair(step, @hero, @rival) })
    and lead_to(@clashes, @fallen)
    and @fallen.hero <= @hero.size
    and @fallen.rival <= @rival.size
    and (@fallen.hero < @hero.size) == (@outcome == :won)
    and (@fallen.rival < @rival.size) == (@outcome == :lost)
}

// The two front letters meet. The loser falls and the winner stays, or in a tie both fall.
spec fn is_fair(step: Clash, hero: Word, rival: Word) -> Bool {
  step.before.hero < hero.size
    and step.before.rival < rival.size
    and step.outcome == clash(hero[step.before.hero], rival[step.before.rival])
    and step.after.hero == step.before.hero + (if step.outcome == :won { 0 } else { 1 })
    and step.after.rival == step.before.rival + (if step.outcome == :lost { 0 } else { 1 })
}

// The clashes begin with both words whole, and each takes up where the one before it left off.
spec fn lead_to(clashes: [Clash], end: Fallen) -> Bool {
  if clashes.is_empty() { return end == Fallen {} }
  clashes[0].before == Fallen {}
    and clashes[clashes.size - 1].after == end
    and every i in 1..clashes.size { clashes[i].before == clashes[i - 1].after }
}

pub fn fight(hero: Word, rival: Word) -> Bout {
  claim result.hero == hero and result.rival == rival

  // Each clash removes at least one letter, so a bout can't drag on.
  claim every step in result.clashes {
    step.after.hero + step.after.rival > step.before.hero + step.before.rival
  }

  claim 1 <= result.clashes.size < hero.size + rival.size
  claim terminates

  var clashes = List<Clash>(), fallen = Fallen {}
  while fallen.hero < hero.size and fallen.rival < rival.size {
    invariant outcome_from(hero, rival, fallen.hero, fallen.rival)
      == outcome_from(hero, rival, 0, 0)
    invariant every step in clashes { is_fair(step, hero, rival) }
    invariant clashes.size <= fallen.hero + fallen.rival and clashes.size < hero.size + rival.size
    decreases hero.size - fallen.hero + rival.size - fallen.rival

    before = fallen
    outcome = clash(hero[before.hero], rival[before.rival])
    if outcome != :won { fallen.hero += 1 }
    if outcome != :lost { fallen.rival += 1 }
    clashes.push(Clash { before, outcome, after: fallen })
  }

  outcome: Outcome = if fallen.hero < hero.size {
    :won
  } else if fallen.rival < rival.size {
    :lost
  } else {
    :tied
  }

  Bout { hero, rival, clashes, fallen, outcome }
}

spec fn opposite(outcome: Outcome) -> Outcome {
  match outcome {
    :won => :lost
    :lost => :won
    :tied => :tied
  }
}

// Neither side has an advantage: if the two words change places, the same word wins.
pub proof fn sides_are_even(a: Word, b: Word, in_a: Int, in_b: Int) {
  require 0 <= in_a <= a.size and 0 <= in_b <= b.size
  claim outcome_from(a, b, in_a, in_b) == opposite(outcome_from(b, a, in_b, in_a))
  decreases a.size - in_a + b.size - in_b

  if in_a < a.size and in_b < b.size {
    sides_are_even(a, b, in_a + 1, in_b)
    sides_are_even(a, b, in_a, in_b + 1)
    sides_are_even(a, b, in_a + 1, in_b + 1)
  }
}

// Only shapes matter, and letters on the end never hurt: any word that begins with a winner's
// shapes wins too. The hints rely on this.
pub proof fn winning_shapes_win(winner: Word, other: Word, rival: Word, ours: Int, theirs: Int) {
  require 0 <= ours <= winner.size <= other.size and 0 <= theirs <= rival.size
  require every i in 0..winner.size { shape_of(other[i]) == shape_of(winner[i]) }
  claim if outcome_from(winner, rival, ours, theirs) == :won {
    outcome_from(other, rival, ours, theirs) == :won
  }

  decreases winner.size - ours + rival.size - theirs

  if ours < winner.size and theirs < rival.size {
    winning_shapes_win(winner, other, rival, ours + 1, theirs)
    winning_shapes_win(winner, other, rival, ours, theirs + 1)
    winning_shapes_win(winner, other, rival, ours + 1, theirs + 1)
  }
}
