// When each clash of a bout happens, in seconds from the bout's start.
import ../rules/bout { Bout, Fallen }

pub const run_up = 1.1
pub const between_clashes = 0.85
const aftermath = 2.0

pub fn time_of(clash: Int) -> F64 { run_up + F64(clash) * between_clashes }

pub fn duration(bout: Bout) -> F64 { time_of(bout.clashes.size - 1) + aftermath }

// The instant that stands for a bout that's paused after this many clashes. The next two stones are
// locked together, or else the bout is over.
pub fn pause_after(bout: Bout, struck: Size) -> F64 {
  if struck < bout.clashes.size { time_of(struck) - 0.01 } else { duration(bout) }
}

// How many clashes have been struck by this time.
pub fn struck_by(bout: Bout, seconds: F64) -> Size {
  var struck = 0
  while struck < bout.clashes.size and time_of(struck) <= seconds { struck += 1 }
  struck
}

pub fn fallen_after(bout: Bout, struck: Size) -> Fallen {
  if struck == 0 { Fallen {} } else { bout.clashes[struck - 1].after }
}
