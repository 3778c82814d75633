// The hints that were taken, which can be put back in the slots, and the button for another.
import icons { Icon }
import ../focus
import ../game
import ../playback
import ./stones { StoneRow }

pub view Hints() {
  fn use_hints() {
    game.use_hints()
    focus.to_slots()
  }

  // At the keyboard, Hint keeps the focus while there's another hint to take. Otherwise a second
  // Enter would pick a word, and a third would send it.
  fn take_hint(click: PointerEvent) {
    game.take_hint()

    // The browser gives a click no count if Enter or Space made it.
    is_by_key = click.click_count == 0
    if not (is_by_key and game.has_more_hints) { focus.to_slots() }
  }

  <div class="hints">
    if not game.hints_given.is_empty() {
      <button class="ghost small" disabled={playback.is_in_bout} on.click={use_hints()}>
        if game.has_more_hints { "A winner begins" } else { "These win" }
        <StoneRow stones={game.hints_given}/>
      </button>
    }
    if game.has_more_hints {
      <button
        class="small"
        data-tip="Shows one shape of a winning word, and counts as a miss"
        data-costs
        disabled={playback.is_in_bout}
        on.click={take_hint(event)}
      >
        <Icon name={icons.lightbulb}/>
        "Hint"
      </button>
    }
  </div>
}
