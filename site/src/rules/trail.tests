import ./words

fn expect_fair(found: Herd) {
  expect Set.of(found.rivals).size == 3
  expect found.winners.size >= 5
  for word in found.winners[..5] { expect words.all.has(word) and word.size <= found.limit }
}

test "every stop has a herd that meets its terms" {
  stop = each(1..=last_stop)
  found = Place.trail(stop).herd()
  expect_fair(found)
  expect terms_at(stop).are_met_by(found)
}

fn date(text: Str) -> Date { Date.parse(text) else panic("that isn't a date") }

test "each day has a herd of its own" {
  set_time_limit(2m)
  var seen = Set<List<Text>>()
  for days in 0..60 {
    found = Place.daily(date("2027-01-01").plus_days(days) else panic("too late")).herd()
    expect_fair(found)
    seen.add(found.rivals.map(rival => Text(rival)))
  }

  expect seen.size == 60
}

test "a clock that's far out still gets a herd" {
  expect_fair(Place.daily(date("1970-01-01")).herd())
  expect_fair(Place.daily(date("9999-12-31")).herd())
}

expect [1, 6, 7, 18, 19, 24].map(stop => Place.trail(stop).land())
  == [:ferns, :ferns, :canyon, :ash, :ridge, :ridge]
