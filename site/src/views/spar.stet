// The switch that turns sparring on and off, with its price while there's one to pay.
import icons { Icon }
import ../game
import ../playback

// A click leaves the focus where it was, so that Enter still sends the word.
pub view Spar() {
  <div class="spar">
    <button
      class="small"
      aria-pressed={game.is_sparring}
      aria-describedby={if game.must_pay_to_spar { "price" }}
      data-costs={if game.must_pay_to_spar { "" }}
      disabled={playback.is_in_bout}
      on.mousedown={event.prevent_default()}
      on.click={game.toggle_sparring()}
    >
      <Icon name={if game.is_sparring { icons.toggle_right } else { icons.toggle_left }}/>
      "Spar"
    </button>
    if game.must_pay_to_spar { <span id="price">"counts as two misses"</span> }
  </div>
}
