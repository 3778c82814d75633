// Moving from one herd to another.
import ./address_bar
import ./calendar
import ./focus
import ./game
import ./rules/trail { Place, last_stop }

pub fn go_to(destination: Place) {
  game.visit(destination)
  address_bar.follow_move(game.place)

  // A victory is shown in place of the slots, and its own button takes the focus.
  if game.winning_word is none { focus.to_slots() }
}

// The way on from a herd that's been beaten.
pub fn go_on() {
  go_to(match game.place {
    :trail(stop) => if stop < last_stop { :trail(stop + 1) } else { calendar.todays_place() }
    :daily(_) | :friend(_) => :trail(game.progress.frontier())
  })
}
