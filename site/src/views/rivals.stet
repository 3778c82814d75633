// The herd's three words to study, how each one fared, and the words that were sent before.
import icons { Icon }
import ../focus
import ../game
import ../playback
import ../stage/schedule { fallen_after }
import ../rules/bout { Bout, Word }
import ../rules/draft { stones_of, title_of }
import ../stage/scene { rival_coats }
import ./marks { Mark, StarRow }
import ./spar { Spar }
import ./stones { Cycle, StoneRow }
import ./victory { Onward }

pub view Rivals() {
  <header>
    <h2>"The herd"</h2>
    <Cycle/>
  </header>
  <ol class="rivals">
    for index, word in game.herd.rivals key index { <Rival index={index} word={word}/> }
  </ol>
  <Stakes/>
}

view Stakes() {
  <div class="stakes">
    <StarRow count={game.record.stars_in_reach()}/>
    <span>
      if game.record.stars is none { "still in reach" } else { "won" }
    </span>
    <Spar/>
    if game.record.stars is none {
      <Hints/>
    } else if game.winning_word is none {
      <Onward/>
    }
  </div>
}

view Hints() {
  fn use_hints() {
    game.use_hints()
    focus.to_slots()
  }

  // At the keyboard, Hint keeps the focus while there's another hint to take. Otherwise a second
  // Enter would pick a word, and a third would send it.
  fn take_hint(click: PointerEvent) {
    game.take_hint()

    // The browser gives a click no count if Enter or Space made it.
    is_by_key = click.click_count == 0
    if not (is_by_key and game.has_more_hints) { focus.to_slots() }
  }

  <div class="hints">
    if not game.hints_given.is_empty() {
      <button class="ghost small" disabled={playback.is_in_bout} on.click={use_hints()}>
        if game.has_more_hints { "A winner begins" } else { "These win" }
        <StoneRow stones={game.hints_given}/>
      </button>
    }
    if game.has_more_hints {
      <button
        class="small"
        data-tip="Shows one shape of a winning word, and counts as a miss"
        data-costs
        disabled={playback.is_in_bout}
        on.click={take_hint(event)}
      >
        <Icon name={icons.lightbulb}/>
        "Hint"
      </button>
    }
  </div>
}

// A rival's bout against the draft, and how many of its clashes the player has seen.
fn seen_of(index: Size) -> (Bout, Size)? {
  if playback.show is some(show) and index == show.index { return (show.bout(), playback.struck) }
  bout = if playback.show is some(show) and index < show.index {
    show.bouts[index]
  } else {
    try game.bouts.get(index)
  }

  (bout, bout.clashes.size)
}

view Rival(index: Size, word: Word) {
  live seen = seen_of(index)
  live fallen: Size = if @seen is some((bout, struck)) {
    fallen_after(bout, struck).rival
  } else {
    0
  }

  <li class="rival coat-{rival_coats[index].name}" class.fighting={playback.show?.index == index}>
    <StoneRow stones={stones_of(word)} fallen={@fallen}/>
    if @seen is some((bout, struck)) and struck == bout.clashes.size {
      <Result index={index} bout={bout}/>
    }
  </li>
}

view Result(index: Size, bout: Bout) {
  live is_sparred = not game.sparred.is_empty()

  <div class="ending">
    <p class="outcome {bout.outcome.name}">
      <Mark outcome={bout.outcome}/>
      <span class="result">
        {if @is_sparred { forecast(bout) } else { summary(bout) }}
      </span>
    </p>
    <button
      class="small step"
      aria-label="Step through the bout against {bout.rival}"
      disabled={playback.is_in_bout}
      on.click={game.step_through(index)}
    >
      "Step through"
    </button>
    if not @is_sparred {
      <button
        class="ghost icon small"
        aria-label="Watch the bout against {bout.rival} again"
        data-tip="Watch again"
        disabled={playback.is_in_bout}
        on.click={game.replay(index)}
      >
        <Icon name={icons.rotate_ccw}/>
      </button>
    }
  </div>
}

fn summary(bout: Bout) -> Text {
  match bout.outcome {
    :won => "Beaten, with {title_of(bout.hero[bout.fallen.hero..])} to spare"
    :lost => "Held on with {bout.rival[bout.fallen.rival..]}"
    :tied => "A tie isn't enough"
  }
}

fn forecast(bout: Bout) -> Text {
  match bout.outcome {
    :won => "Would win, with {bout.hero.size - bout.fallen.hero} to spare"
    :lost => "Would lose, with {bout.rival.size - bout.fallen.rival} standing"
    :tied => "Would tie"
  }
}

pub view Tried() {
  <div class="tried" role="group" aria-label="Words that you've sent">
    for word in game.record.tried {
      charge = game.herd.charge(word) else continue
      <button class="small" disabled={playback.is_in_bout} on.click={game.choose(word)}>
        {word}
        for index, outcome in charge.outcomes() key index { <Mark outcome={outcome}/> }
      </button>
    }
  </div>
}
