// A bout between the player's horn, which is the hero, and a rival's word.
import ./draft { Stone }
import ./shapes { Shape, shape_of }

pub type Word = Text where it.size >= 1 and it.bytes.all(letter => letter is 'A'..='Z')

// The hero's stones, from the front. They needn't spell a word, and a blank one fights as its
// shape.
pub type Horn = List<Stone> where it.size >= 1

// Shapes are all that the rules go by.
pub spec fn shapes_in(word: Word) -> [Shape] { word.bytes.map(letter => shape_of(letter)) }
pub spec fn shapes_on(stones: [Stone]) -> [Shape] { stones.map(stone => stone.shape()) }

// How a clash or a whole bout went for the hero.
pub type Outcome = won | lost | tied

// How many letters each word has lost. Letters fall from the front, so these are also the positions
// of the two letters that meet next.
pub data Fallen { hero: Size = 0, rival: Size = 0 }

pub fn clash(hero: Shape, rival: Shape) -> Outcome {
  claim (result == :tied) == (hero == rival)
  claim (result == :won) == match hero {
    :round => rival == :straight
    :straight => rival == :slanted
    :slanted => rival == :round
  }

  if hero == rival { :tied } else if hero.prey() == rival { :won } else { :lost }
}

// The rules as the brief words them: how a bout ends if it goes on from these two positions.
pub spec fn outcome_from(hero: [Shape], rival: [Shape], ours: Int, theirs: Int) -> Outcome {
  require 0 <= ours <= hero.size and 0 <= theirs <= rival.size
  decreases hero.size - ours + rival.size - theirs

  if ours == hero.size {
    return if theirs == rival.size { :tied } else { :lost }
  }

  if theirs == rival.size { return :won }
  match clash(hero[ours], rival[theirs]) {
    :won => outcome_from(hero, rival, ours, theirs + 1)
    :lost => outcome_from(hero, rival, ours + 1, theirs)
    :tied => outcome_from(hero, rival, ours + 1, theirs + 1)
  }
}

// How a whole bout between two words ends.
pub spec fn outcome_of(hero: Word, rival: Word) -> Outcome {
  outcome_from(shapes_in(hero), shapes_in(rival), 0, 0)
}

// Whether the hero has a letter left when the rival has none. This keeps no record of the bout,
// since choosing a herd asks it of thousands of words.
pub fn beats(hero: Word, rival: Word) -> Bool {
  claim result == (outcome_of(hero, rival) == :won)
  claim terminates

  var ours = 0, theirs = 0
  while ours < hero.size and theirs < rival.size {
    invariant outcome_from(shapes_in(hero), shapes_in(rival), ours, theirs)
      == outcome_of(hero, rival)
    decreases hero.size - ours + rival.size - theirs

    outcome = clash(shape_of(hero[ours]), shape_of(rival[theirs]))
    if outcome != :won { ours += 1 }
    if outcome != :lost { theirs += 1 }
  }

  ours < hero.size
}

pub data Clash { before: Fallen, outcome: Outcome, after: Fallen }

// The record of a bout, which the page plays back. Other files can't make or change one, so every
// bout that a player watches went by the rules.
pub type Bout {
  pub readonly hero: Horn,
  pub readonly rival: Word,
  pub readonly clashes: List<Clash>,
  pub readonly fallen: Fallen,
  pub readonly outcome: Outcome,
}
  claim @follows_the_rules()

// The clashes and the outcome are the ones that the rules give for these two sides, and a side has
// stones left at the end exactly when it's the winner.
pub spec fn Bout.follows_the_rules(self) -> Bool {
  @outcome == outcome_from(shapes_on(@hero), shapes_in(@rival), 0, 0)
    and (every step in @clashes { is_fair(step, @hero, @rival) })
    and lead_to(@clashes, @fallen)
    and @fallen.hero <= @hero.size
    and @fallen.rival <= @rival.size
    and (@fallen.hero < @hero.size) == (@outcome == :won)
    and (@fallen.rival < @rival.size) == (@outcome == :lost)
}

// The two front letters meet. The loser falls and the winner stays, or in a tie both fall.
spec fn is_fair(step: Clash, hero: Horn, rival: Word) -> Bool {
  step.before.hero < hero.size
    and step.before.rival < rival.size
    and step.outcome == clash(hero[step.before.hero].shape(), shape_of(rival[step.before.rival]))
    and step.after.hero == step.before.hero + (if step.outcome == :won { 0 } else { 1 })
    and step.after.rival == step.before.rival + (if step.outcome == :lost { 0 } else { 1 })
}

// The clashes begin with both words whole, and each takes up where the one before it left off.
spec fn lead_to(clashes: [Clash], end: Fallen) -> Bool {
  if clashes.is_empty() { return end == Fallen {} }
  clashes[0].before == Fallen {}
    and clashes[clashes.size - 1].after == end
    and every i in 1..clashes.size { clashes[i].before == clashes[i - 1].after }
}

pub fn fight(hero: Horn, rival: Word) -> Bout {
  claim result.hero == hero and result.rival == rival

  // Each clash removes at least one letter, so a bout can't drag on.
  claim every step in result.clashes {
    step.after.hero + step.after.rival > step.before.hero + step.before.rival
  }

  claim 1 <= result.clashes.size < hero.size + rival.size
  claim terminates

  var clashes = List<Clash>(), fallen = Fallen {}
  while fallen.hero < hero.size and fallen.rival < rival.size {
    invariant outcome_from(shapes_on(hero), shapes_in(rival), fallen.hero, fallen.rival)
      == outcome_from(shapes_on(hero), shapes_in(rival), 0, 0)
    invariant every step in clashes { is_fair(step, hero, rival) }
    invariant clashes.size <= fallen.hero + fallen.rival and clashes.size < hero.size + rival.size
    decreases hero.size - fallen.hero + rival.size - fallen.rival

    before = fallen
    outcome = clash(hero[before.hero].shape(), shape_of(rival[before.rival]))
    if outcome != :won { fallen.hero += 1 }
    if outcome != :lost { fallen.rival += 1 }
    clashes.push(Clash { before, outcome, after: fallen })
  }

  outcome: Outcome = if fallen.hero < hero.size {
    :won
  } else if fallen.rival < rival.size {
    :lost
  } else {
    :tied
  }

  Bout { hero, rival, clashes, fallen, outcome }
}

spec fn opposite(outcome: Outcome) -> Outcome {
  match outcome {
    :won => :lost
    :lost => :won
    :tied => :tied
  }
}

// Neither side has an advantage: if the two words change places, the same word wins.
pub proof fn sides_are_even(a: [Shape], b: [Shape], in_a: Int, in_b: Int) {
  require 0 <= in_a <= a.size and 0 <= in_b <= b.size
  claim outcome_from(a, b, in_a, in_b) == opposite(outcome_from(b, a, in_b, in_a))
  decreases a.size - in_a + b.size - in_b

  if in_a < a.size and in_b < b.size {
    sides_are_even(a, b, in_a + 1, in_b)
    sides_are_even(a, b, in_a, in_b + 1)
    sides_are_even(a, b, in_a + 1, in_b + 1)
  }
}

// Letters on the end never hurt: any word that begins with a winner's shapes wins too.
// The hints rely on this.
pub proof fn winning_shapes_win(
  winner: [Shape],
  other: [Shape],
  rival: [Shape],
  ours: Int,
  theirs: Int,
) {
  require 0 <= ours <= winner.size <= other.size and 0 <= theirs <= rival.size
  require every i in 0..winner.size { other[i] == winner[i] }
  claim if outcome_from(winner, rival, ours, theirs) == :won {
    outcome_from(other, rival, ours, theirs) == :won
  }

  decreases winner.size - ours + rival.size - theirs

  if ours < winner.size and theirs < rival.size {
    winning_shapes_win(winner, other, rival, ours + 1, theirs)
    winning_shapes_win(winner, other, rival, ours, theirs + 1)
    winning_shapes_win(winner, other, rival, ours + 1, theirs + 1)
  }
}

spec fn are_alike(a: Bout, b: Bout) -> Bool {
  a.rival == b.rival
    and a.hero.size == b.hero.size
    and every i in 0..a.hero.size { a.hero[i].shape() == b.hero[i].shape() }
}

// Only shapes matter: two horns with the same shapes have the same bout. Sparring relies on this.
pub proof fn same_shapes_fight_alike(a: Bout, b: Bout) {
  require are_alike(a, b)
  claim a.clashes == b.clashes and a.fallen == b.fallen and a.outcome == b.outcome

  first_clashes_agree(a, b, min(a.clashes.size, b.clashes.size))
}

proof fn first_clashes_agree(a: Bout, b: Bout, count: Int) {
  require are_alike(a, b) and 0 <= count <= min(a.clashes.size, b.clashes.size)
  claim every i in 0..count { a.clashes[i] == b.clashes[i] }
  decreases count

  if count > 0 { first_clashes_agree(a, b, count - 1) }
}
