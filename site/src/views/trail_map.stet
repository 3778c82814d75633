// The whole trail, from which the player can go back to any herd that they've reached.
import icons { Icon }
import widgets/dialog
import ../game
import ../rules/trail { Land, Stop, last_stop, stops_per_land }
import ../travel
import ./marks { StarRow }

pub view TrailMap(on.close) {
  <dialog.Dialog aria-label="The trail" on.close={on.close()}>
    <div class="sheet">
      <header>
        <h2>"The trail"</h2>
        <p class="advice">"{game.progress.trail_stars()} of {3 * last_stop} stars"</p>
        <button class="ghost icon" aria-label="Close" on.click={on.close()}>
          <Icon name={icons.x}/>
        </button>
      </header>
      for index, land in Land.all key index {
        <div class="land land-{land.name}">
          <h3>{land.title}</h3>
          for step in 1..=stops_per_land {
            <StopButton stop={Stop(index * stops_per_land + step)} on.visit={on.close()}/>
          }
        </div>
      }
    </div>
  </dialog.Dialog>
}

view StopButton(stop: Stop, on.visit) {
  live is_open = game.progress.is_open(:trail(stop))
  live is_here = game.place == :trail(stop)
  live stars: Int = game.progress.at(:trail(stop)).stars else 0

  <button
    class="plain stop"
    aria-label="Herd {stop}, {@stars} of 3 stars"
    aria-current={if @is_here { "step" }}
    autofocus={@is_here}
    disabled={not @is_open}
    on.click={
      travel.go_to(:trail(stop))
      on.visit()
    }
  >
    <strong>"{stop}"</strong>
    if @is_open { <StarRow count={@stars}/> } else { <Icon name={icons.lock}/> }
  </button>
}
