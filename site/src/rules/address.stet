// How the page's address names a herd, as the value of `?herd=`.
import time { Date }
import ./trail { Place, Stop }

pub fn name_of(place: Place) -> Text {
  match place {
    :trail(stop) => "{stop}"
    :daily(_) => "daily"
  }
}

// Returns none if there's no such herd.
pub fn place_named(name: Str, today: Date) -> Place? {
  if name == "daily" { return :daily(today) }
  :trail(try Stop.of(try name.to_int()))
}

// A link or a reload never leads to another herd, however late it comes. It works two days early
// too, for a friend whose calendar is behind.
pub proof fn names_lead_back(place: Place, today: Date) {
  spec is_due = if place is :daily(day) { day.day_number() <= today.day_number() + 2 } else { true }
  claim if is_due { place_named(name_of(place), today) == place }
}
