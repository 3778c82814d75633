// The herd's three words to study, and how the draft fared against each.
import icons { Icon }
import ../game
import ../playback
import ../rules/bout { Bout, Word }
import ../rules/draft { stones_of, title_of }
import ../stage/scene { rival_coats }
import ../stage/schedule { fallen_after }
import ./marks { Mark }
import ./stones { Cycle, StoneRow }

pub view Rivals() {
  <header>
    <h2>"The herd"</h2>
    <Cycle/>
  </header>
  <ol class="rivals">
    for index, word in game.herd.rivals key index { <Rival index={index} word={word}/> }
  </ol>
}

// A rival's bout against the draft, and how many of its clashes the player has seen.
fn seen_of(index: Size) -> (Bout, Size)? {
  if playback.show is some(show) and index == show.index { return (show.bout(), playback.struck) }
  bout = if playback.show is some(show) and index < show.index {
    show.bouts[index]
  } else {
    try game.bouts.get(index)
  }

  (bout, bout.clashes.size)
}

view Rival(index: Size, word: Word) {
  live seen = seen_of(index)
  live fallen: Size = if @seen is some((bout, struck)) {
    fallen_after(bout, struck).rival
  } else {
    0
  }

  <li class="rival coat-{rival_coats[index].name}" class.fighting={playback.show?.index == index}>
    <StoneRow stones={stones_of(word)} fallen={@fallen}/>
    if @seen is some((bout, struck)) and struck == bout.clashes.size {
      <Result index={index} bout={bout}/>
    }
  </li>
}

view Result(index: Size, bout: Bout) {
  live is_sparred = not game.sparred.is_empty()

  <div class="ending">
    <p class="outcome {bout.outcome.name}">
      <Mark outcome={bout.outcome}/>
      <span class="result">
        {if @is_sparred { forecast(bout) } else { summary(bout) }}
      </span>
    </p>
    <button
      class="small step"
      aria-label="Step through the bout against {bout.rival}"
      disabled={playback.is_in_bout}
      on.click={game.step_through(index)}
    >
      "Step through"
    </button>
    if not @is_sparred {
      <button
        class="ghost icon small"
        aria-label="Watch the bout against {bout.rival} again"
        data-tip="Watch again"
        disabled={playback.is_in_bout}
        on.click={game.replay(index)}
      >
        <Icon name={icons.rotate_ccw}/>
      </button>
    }
  </div>
}

fn summary(bout: Bout) -> Text {
  match bout.outcome {
    :won => "Beaten, with {title_of(bout.hero[bout.fallen.hero..])} to spare"
    :lost => "Held on with {bout.rival[bout.fallen.rival..]}"
    :tied => "A tie isn't enough"
  }
}

fn forecast(bout: Bout) -> Text {
  match bout.outcome {
    :won => "Would win, with {bout.hero.size - bout.fallen.hero} to spare"
    :lost => "Would lose, with {bout.rival.size - bout.fallen.rival} standing"
    :tied => "Would tie"
  }
}
