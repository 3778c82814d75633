// The line below the rivals: the herd's stars, and the buttons that can cost them or lead on.
import ../game
import ./hints { Hints }
import ./marks { StarRow }
import ./spar { Spar }
import ./victory { Onward }

pub view Stakes() {
  <div class="stakes">
    <StarRow count={game.record.stars_in_reach()}/>
    <span>
      if game.record.stars is none { "still in reach" } else { "won" }
    </span>
    <Spar/>
    if game.record.stars is none {
      <Hints/>
    } else if game.winning_word is none {
      <Onward/>
    }
  </div>
}
