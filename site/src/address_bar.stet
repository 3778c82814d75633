// The page's address, which names the herd so that a reload or a link comes back to it.
import browser
import router
import widgets/toasts
import ./calendar
import ./rules/address { arrive, name_of }
import ./rules/trail { Place }
import ./save { Entry }

// Where the address led when the page was opened. Opening it leaves the address as it is, since
// the plain one is the one to bookmark.
pub var arrival = arrive(router.query("herd"), calendar.today(), save.progress)

// This toast has no time limit, since a link may be opened in a tab that isn't looked at until
// later.
task tell_of_refusal {
  run while @arrival.is_refused

  _ = await toasts.show_with_button(
    "That herd can't be opened.",
    "OK",
    kind: :warning,
    duration: 0s,
  )
}

pub fn link_to(name: Str) -> Text { "{window.origin}{window.location.pathname}?herd={name}" }

// A move to today's herd gets the address that's the same every day.
pub fn follow_move(place: Place) {
  put_in_address(if place == calendar.todays_place() { "daily" } else { name_of(place) })
}

// A reload has to come back to the record that has just changed. A charge may open the next stop,
// which the plain address would then lead to, and "daily" is another herd tomorrow.
pub fn follow_entry(entry: Entry, place: Place) {
  if entry is :charge(_) or place is :daily(_) { put_in_address(name_of(place)) }
}

fn put_in_address(name: Str) {
  router.replace("?herd={name}")
  @arrival.is_refused = false
}
