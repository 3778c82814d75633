// A result to share with a friend. It shows how each word fared, and gives away none of them.
import ./bout { Outcome }
import ./herd { Herd }
import ./progress { Record }
import ./trail { Place }

table emoji(outcome: Outcome) -> Str {
  :won  => "🟩"
  :tied => "🟨"
  :lost => "🟥"
}

pub fn boast(place: Place, herd: Herd, record: Record) -> Text {
  var lines: List<Text> = ["Locking Horns: {place.title()} {"⭐".repeat(record.stars else 0)}"]
  for word in record.tried {
    charge = herd.charge(word) else continue
    lines.push(charge.outcomes().map(emoji).join(""))
    if charge.is_victory() { break }
  }

  if record.hints > 0 { lines.push("with {record.hints.with_noun("hint", "hints")}") }
  if record.has_paid_to_spar { lines.push("with sparring") }
  lines.join("\n")
}

test "a boast stops at the first victory, and owns up to hints" {
  place = Place.trail(1)
  record = Record { tried: ["HORN", "ACE", "RAM"], hints: 1, stars: 2 }
  expect boast(place, place.herd(), record)
    == "Locking Horns: Herd 1 of 24 ⭐⭐\n🟩🟥🟨\n🟩🟩🟩\nwith 1 hint"
}

test "a boast owns up to sparring that was paid for" {
  place = Place.trail(4)
  record = Record { tried: ["BEAD"], has_paid_to_spar: true, stars: 2 }
  expect boast(place, place.herd(), record)
    == "Locking Horns: Herd 4 of 24 ⭐⭐\n🟩🟩🟩\nwith sparring"
}
