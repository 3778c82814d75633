import ./words

// A second way to fight, which shares nothing with the first. Each word is a queue of shapes.
fn outlasts(hero: Str, rival: Str) -> Bool {
  var ours = marks(hero), theirs = marks(rival)
  while not ours.is_empty() and not theirs.is_empty() {
    meeting = "{ours[0]}{theirs[0]}"
    if meeting is not "O|" | "|/" | "/O" { _ = ours.remove(0) }
    if meeting is not "|O" | "/|" | "O/" { _ = theirs.remove(0) }
  }

  not ours.is_empty()
}

fn marks(word: Str) -> List<Text> {
  word.bytes.map(c => if "BCDGJOPQRSU".has(c) { "O" } else if "EFHILT".has(c) { "|" } else { "/" })
}

test "the winners are the words that a plain model picks" {
  herd = Herd.of(["STOMP", "RAM", "THUD"], 4, words.all) else panic("this herd can be beaten")
  expected = words.all.filter(
    word => word.size <= 4
      and outlasts(word, "STOMP")
      and outlasts(word, "RAM")
      and outlasts(word, "THUD")
  )
  expect herd.winners == expected
}

test "a herd that no word within the limit can beat is refused" {
  expect Herd.of(["STAMPEDE", "TERRAIN", "MAULER"], 3, words.all) is none
}

test "a herd has three rivals" {
  expect Herd.of(["RAM", "JAB"], 4, words.all) is none
  expect Herd.of(["RAM", "JAB", "HIT", "BOP"], 4, words.all) is none
}

test "no rival stands in a herd twice" {
  expect Herd.of(["RAM", "JAB", "HIT"], 4, words.all) is not none
  expect Herd.of(["RAM", "RAM", "HIT"], 4, words.all) is none
  expect Herd.of(["RAM", "HIT", "RAM"], 4, words.all) is none
  expect Herd.of(["HIT", "RAM", "RAM"], 4, words.all) is none
}

test "a charge takes a listed word within the limit, and fights every rival even after a loss" {
  herd = Herd.of(["AXE", "HIT", "BOP"], 4, words.all) else panic("this herd can be beaten")
  expect herd.charge("HORNS") is none and herd.charge("HRON") is none
  charge = herd.charge("CUB") else panic("CUB is listed")
  expect charge.outcomes() == [:lost, :won, :tied]
  expect not charge.is_victory()
}

test "five winners are enough, and four aren't, however often they're listed" {
  rivals: List<Word> = ["HIT", "LIFT", "THE"]
  expect Herd.of(rivals, 3, ["COD", "COG", "CUB", "CUP", "DOG"]) is not none
  expect Herd.of(rivals, 3, ["COD", "COG", "CUB", "CUP", "CUP", "DOGS", "MAN"]) is none
}
