// The player's own date, which decides the daily herd.
import locale
import time { Date }
import ./rules/trail { Place }

pub fn today() -> Date {
  locale.local_date(Clock.now()) else panic("the clock is beyond the calendar")
}

pub fn todays_place() -> Place { :daily(today()) }
