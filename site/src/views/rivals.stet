// The herd's three words to study, how each one fared, and the words that were sent before.
import icons { Icon }
import ../game
import ../rules/bout { Bout, Outcome, Word }
import ../stage/scene { rival_coats }
import ./tiles { Cycle, Tiles }

pub view Rivals() {
  <header>
    <h2>"The herd"</h2>
    <Cycle/>
  </header>
  <ol class="rivals">
    for index, word in game.herd.rivals key index { <Rival index={index} word={word}/> }
  </ol>
  if not game.record.tried.is_empty() { <Tried/> }
}

view Rival(index: Size, word: Word) {
  live bout: Bout? = game.verdict?.bouts.get(index)

  <li class="rival coat-{rival_coats[index].name}">
    <Tiles word={word} fallen={@bout?.fallen.rival else 0}/>
    if @bout is some(bout) {
      <p class="result {bout.outcome.name}"><Mark outcome={bout.outcome}/> {summary(bout)}</p>
    }
  </li>
}

fn summary(bout: Bout) -> Text {
  match bout.outcome {
    :won => "Beaten, with {bout.hero[bout.fallen.hero..]} to spare"
    :lost => "Held on with {bout.rival[bout.fallen.rival..]}"
    :tied => "A tie isn't enough"
  }
}

view Mark(outcome: Outcome) {
  <span class="mark {outcome.name}" role="img" aria-label={outcome.name}>
    match outcome {
      :won => <Icon name={icons.check}/>
      :lost => <Icon name={icons.x}/>
      :tied => <Icon name={icons.equal}/>
    }
  </span>
}

view Tried() {
  <div class="tried" role="group" aria-label="Words that you've sent">
    for word in game.record.tried {
      charge = game.herd.charge(word) else continue
      <button class="small" on.click={game.choose(word)}>
        {word}
        for index, outcome in charge.outcomes() key index { <Mark outcome={outcome}/> }
      </button>
    }
  </div>
}
