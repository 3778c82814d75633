import ./draft { stones_of }
import ./shapes { Letter }

fn outcomes(bout: Bout) -> List<Outcome> { bout.clashes.map(step => step.outcome) }

test "a winning letter stays, and can knock out a whole word" {
  bout = fight(stones_of("ON"), "TILT")
  expect outcomes(bout) == [:won, :won, :won, :won]
  expect bout.outcome == :won and bout.fallen == Fallen { hero: 0, rival: 4 }
}

test "letters meet from the front" {
  // H beats M and A, and falls to U. O and U fall together, and R beats L.
  bout = fight(stones_of("HORN"), "MAUL")
  expect outcomes(bout) == [:won, :won, :lost, :tied, :won]
  expect bout.outcome == :won and bout.fallen == Fallen { hero: 2, rival: 4 }
}

test "a long word loses to one letter that it has no answer to" {
  bout = fight(stones_of("CROSS"), "AX")
  expect bout.outcome == :lost and bout.fallen == Fallen { hero: 5, rival: 0 }
}

test "when the last two letters fall together, nobody has won" {
  expect fight(stones_of("CAT"), "ONE").outcome == :tied
  expect not beats("CAT", "ONE") and beats("CATS", "ONE")
}

test "a blank stone fights as its shape, and one stone is enough" {
  bout = fight([:blank(:slanted), :letter('E'), :blank(:straight)], "JAW")
  expect outcomes(bout) == [:won, :tied, :won] and bout.fallen == Fallen { hero: 1, rival: 3 }
  expect outcomes(fight([:blank(:slanted)], "VEX")) == [:tied]
}

fn spell(first: Letter, rest: [Letter]) -> Word {
  var word = ""
  word.push(first)
  for letter in rest { word.push(letter) }
  word
}

test "a word ties with itself" (first: Letter, rest: List<Letter>) {
  word = spell(first, rest)
  expect outcomes(fight(stones_of(word), word)) == List.filled(word.size, Outcome.tied)
}
