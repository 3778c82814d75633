// What the page says while a bout is on the stage.
import icons { Icon }
import ../playback { Show }
import ../rules/bout { Bout, Clash }
import ../rules/draft { Stone, title_of }
import ../stage/schedule { fallen_after }
import ./marks { Mark }
import ./stones { StoneIcon, StoneRow }

// This takes the forge's place.
pub view Ringside(show: Show) {
  live bout = show.bout()

  <header>
    <h2>"Bout {show.index + 1} of 3: {title_of(@bout.hero)} against {@bout.rival}"</h2>
  </header>
  <div class="standing">
    <StoneRow stones={@bout.hero} fallen={fallen_after(@bout, playback.struck).hero}/>
  </div>
  <Clashes bout={@bout} count={playback.struck}/>
  if show.is_stepping {
    <Steps count={@bout.clashes.size}/>
  } else {
    <div class="row">
      <button aria-pressed={playback.is_fast} on.click={playback.toggle_speed()}>
        <Icon name={icons.fast_forward}/>
        "Faster"
      </button>
      <button id="skip" on.click={playback.stop()}><Icon name={icons.skip_forward}/>"Skip"</button>
    </div>
  }
}

// The group has the focus at first, so that a stray Enter presses nothing. A button that has
// reached its end isn't really disabled, since it would lose the focus.
view Steps(count: Size) {
  <div class="steps" role="group" aria-label="Step through the bout" tabindex="-1" autofocus>
    <p role="status">"Clash {playback.struck} of {count}"</p>
    <button aria-disabled={playback.struck == 0} on.click={playback.step_back()}>"Back"</button>
    <button aria-disabled={playback.struck == count} on.click={playback.step_forward()}>
      "Next"
    </button>
    // Enter acts when it's let go. If it were held, it could go on to press Next herd.
    <button
      on.click={playback.finish_stepping()}
      on.keydown.enter={event.prevent_default()}
      on.keyup.enter={playback.finish_stepping()}
    >
      "Done"
    </button>
  </div>
}

// A bout's first clashes, each with the hero's letter on top.
pub view Clashes(bout: Bout, count: Size) {
  <ol class="clashes" aria-label="The clashes">
    for index, clash in bout.clashes[..count] key index {
      <li>
        <StoneIcon stone={bout.hero[clash.before.hero]}/>
        <Mark outcome={clash.outcome}/>
        <StoneIcon stone={:letter(bout.rival[clash.before.rival])}/>
      </li>
    }
  </ol>
}

// A caption over the stage.
pub view Commentary(show: Show) {
  <p class="commentary" role="status">{commentary(show.bout(), playback.struck)}</p>
}

fn commentary(bout: Bout, struck: Size) -> Text {
  if struck == 0 { return "{title_of(bout.hero)} charges {bout.rival}!" }
  latest = describe(bout, bout.clashes[struck - 1])
  if struck < bout.clashes.size { return latest }
  match bout.outcome {
    :won => "{latest}. {title_of(bout.hero)} wins!"
    :lost => "{latest}. {bout.rival} wins."
    :tied => "{latest}. It's a tie."
  }
}

fn describe(bout: Bout, clash: Clash) -> Text {
  (ours, theirs) = (bout.hero[clash.before.hero], Stone.letter(bout.rival[clash.before.rival]))
  match clash.outcome {
    :won => "Your {with_shape(ours)} beats {with_shape(theirs)}"
    :lost => "Your {with_shape(ours)} falls to {with_shape(theirs)}"
    :tied if ours is :blank(_) => "Your {with_shape(ours)} and {with_shape(theirs)} both fall"
    :tied => "Two {ours.shape().name} letters, {noun_for(ours)} and {noun_for(theirs)}, both fall"
  }
}

fn with_shape(stone: Stone) -> Text { "{stone.shape().name} {noun_for(stone)}" }

fn noun_for(stone: Stone) -> Text {
  if stone is :letter(letter) { "{Char(letter)}" } else { "stone" }
}
