import ../helpers { fingerprint }
import ./words

fn expect_fair(found: Herd) {
  expect Set.of(found.rivals).size == 3
  expect found.winners.size >= 5
  for word in found.winners[..5] { expect words.all.has(word) and word.size <= found.limit }
}

// A herd's terms are about the original words. Added ones may make it a little easier.
fn meets(place: Place, its_terms: Terms) -> Bool {
  its_terms.are_met_by(place.herd_with(words.original, []))
}

test "every stop has a herd that meets its terms" {
  stop = each(1..=last_stop)
  found = Place.trail(stop).herd()
  expect_fair(found)
  expect meets(:trail(stop), terms_at(stop))
}

fn date(text: Str) -> Date { Date.parse(text) else panic("that isn't a date") }

test "each day has a herd of its own" {
  set_time_limit(2m)
  var seen = Set<List<Text>>()
  for days in 0..60 {
    found = Place.daily(date("2027-01-01").plus_days(days) else panic("too late")).herd()
    expect_fair(found)
    expect found.rivals != reserve_herd(found.limit, words.original).rivals
    seen.add(found.rivals.map(rival => Text(rival)))
  }

  expect seen.size == 60
}

test "a clock that's far out still gets a herd" {
  expect_fair(Place.daily(date("1970-01-01")).herd())
  expect_fair(Place.daily(date("9999-12-31")).herd())
}

test "any date gets a herd that meets the daily terms" (day: Date) {
  set_time_limit(2m)
  found = Place.daily(day).herd()
  expect_fair(found)
  expect meets(:daily(day), daily_terms)
}

test "the reserve is as hard as any other daily herd" {
  expect daily_terms.are_met_by(reserve_herd(daily_terms.limit, words.original))
}

test "everyday words can be sent at every herd whose limit they fit" {
  everyday = words.read_words(
    "APP APPS BLED CLUNG COLORS COP COPS DADS EMOJI FLATS HAVE LIED MATH MOM MOMS OAF OTHERS "
      + "RIDDEN SEEN SHOWED TALLER"
  )
  found =
    each(Place.trail(1), Place.trail(7), Place.trail(24), Place.daily(date("2027-03-01"))).herd()
  for word in everyday {
    expect (found.charge(word) is not none) == (word.size <= found.limit)
  }

  expect found.playable == words.all.filter(word => word.size <= found.limit)
}

expect [1, 6, 7, 18, 19, 24].map(stop => Place.trail(stop).land())
  == [:ferns, :ferns, :canyon, :ash, :ridge, :ridge]

// All that a saved try or hint depends on. Each hint is written as the key for its blank stone.
fn as_saved_against(found: Herd) -> Text {
  keys = hints_for(found).map(hint => "{Int(hint.shape()) + 1}").join("")
  "{found.rivals.join(" ")}, limit {found.limit}, hints {keys}"
}

fn herd_at_stop(stop: Stop) -> Text { as_saved_against(Place.trail(stop).herd()) }
fn herd_on_day(day: Str) -> Text { as_saved_against(Place.daily(date(day)).herd()) }

// Players have saved tries and hints against these very herds. If an edit to a word list, the terms
// or the search fails a row here, it would swap a herd under them. So change the edit, not the row.
test herd_at_stop {
  1  => "BOG JAW VEX, limit 4, hints 312"
  2  => "FOG KEG JOLT, limit 4, hints 313"
  3  => "MOB HOOF GNAW, limit 4, hints 3231"
  4  => "MANE LASH FIST, limit 4, hints 1231"
  5  => "VINE PEAK GRUFF, limit 4, hints 3122"
  6  => "KNOCK TALON SNORT, limit 4, hints 1231"
  7  => "LAVA GNASH SHOVE, limit 5, hints 1231"
  8  => "BOLT RIDGE CLASH, limit 5, hints 31311"
  9  => "AMBER CRUSH CHOMP, limit 5, hints 32313"
  10 => "BRAWN STOMP IVORY, limit 5, hints 31231"
  11 => "GRUFF CLANG IVORY, limit 5, hints 31231"
  12 => "TITAN MENACE CANYON, limit 5, hints 31231"
  13 => "MAGMA CHARGE THWACK, limit 6, hints 12331"
  14 => "LUNGE METEOR CLOBBER, limit 6, hints 31311"
  15 => "TREMOR QUARTZ METEOR, limit 6, hints 31123"
  16 => "BELLOW TWISTER TYPHOON, limit 6, hints 131131"
  17 => "TRAMPLE BRUISER RAMPAGE, limit 6, hints 321231"
  18 => "WRESTLE INFERNO MONSOON, limit 6, hints 131231"
  19 => "THORN SHOVE CHOMP, limit 4, hints 1123"
  20 => "CRASH WHACK CRACKLE, limit 4, hints 2331"
  21 => "JOSTLE FOSSIL CYCLONE, limit 5, hints 31231"
  22 => "BRAMBLE OUTRAGE RAMPART, limit 5, hints 32311"
  23 => "WARRIOR WRANGLE INFERNO, limit 6, hints 231231"
  24 => "TYPHOON WHIRLER INFERNO, limit 6, hints 121133"
}

test herd_on_day {
  "2027-01-01" => "QUARTZ GRUMPY BEDROCK, limit 5, hints 31322"
  "2027-01-09" => "CLANG SAVAGE TUSSLE, limit 5, hints 31231"
  "2027-12-31" => "BRAWL CHOMP MONSOON, limit 5, hints 31231"
  "2028-02-29" => "SLATE FRENZY WRESTLE, limit 5, hints 31121"
  "2030-06-15" => "FLAME CRATER TORNADO, limit 5, hints 31123"
}

fn herd_of_friend(name: Str) -> Text {
  as_saved_against(Place.friend(Dare.named(name) else panic("that's no herd")).herd())
}

test herd_of_friend {
  "PIZZA-TACO-CURRY"    => "PIZZA TACO CURRY, limit 5, hints 3123"
  "CURRY-TACO-PIZZA"    => "CURRY TACO PIZZA, limit 5, hints 3123"
  "BOG-JAW-VEX"         => "BOG JAW VEX, limit 5, hints 312"
  "XYZ-WAFFLES-OOF"     => "XYZ WAFFLES OOF, limit 5, hints 3213"
  "CYCLONE-WALLOP-CLAW" => "CYCLONE WALLOP CLAW, limit 5, hints 33123"
}

// The herds of 366 dates that are `step` days apart.
fn herds_from(first: Str, step: Int) -> Text {
  days = List.filled_by(366, i => date(first).plus_days(i * step) else panic("too late"))
  fingerprint(days.map(day => as_saved_against(Place.daily(day).herd())).join("\n"))
}

test "the daily herds of three years, and of dates across the calendar, are as they were" {
  set_time_limit(2m)
  (first, step, expected) = each(
    ("2027-01-01", 1, "f18a96942a75523a"),
    ("2028-01-01", 1, "097c52141be7d6bf"),
    ("2029-01-01", 1, "14816bc05499d592"),
    ("0000-01-01", 10_000, "2b1109817ec2ca63"),
  )
  expect herds_from(first, step) == expected
}

// Both herds were already as easy as their terms allow.
test "a herd stays as it was when a new word beats it" {
  expect herd_on_day("2027-03-13") == "BRAWN METEOR TUNDRA, limit 5, hints 31231"
  expect Place.daily(date("2027-05-23")).herd().rivals == ["AMBER", "FRILL", "BOULDER"]
  expect Place.daily(date(each("2027-03-13", "2027-05-23"))).herd().winners.has("EMOJI")
}
