// Where the player builds a word: its slots, the listed words that fit, and a keyboard by shape.
import icons { Icon }
import widgets/combobox
import ../alphabet
import ../focus
import ../game
import ../rules/bout { Word }
import ../rules/draft { Stone }
import ../rules/shapes { Letter, Shape }
import ./stones { StoneIcon }

const most_words_shown = 120

pub view Forge() {
  // Stet drops the rest of a double click only if a new control has come under it. So this is the
  // list's key, which gives it new rows after each pick.
  var picks = 0

  live offered: List<Word> = game.fitting_words[..min(game.fitting_words.size, most_words_shown)]
  live list = combobox.choices(@offered, mode: :always_open, on.pick: pick(value))

  // If Hint still had the focus, the Enter that's meant to send this word would take a hint.
  fn pick(word: Word) {
    game.choose(word)
    @picks += 1
    focus.to_slots_in_place()
  }

  task follow_draft {
    restart on game.stones

    @list.start_over()
  }

  // Only the slots work the list. Every key goes on to the page (app.stet), which types the letters
  // and leaves this Enter alone.
  fn press_in_slots(key: KeyEvent) {
    if key.key == "Enter" { send_or_pick(key) } else { _ = @list.press(key) }
  }

  fn send_or_pick(key: KeyEvent) {
    may_act = game.note_enter(key)
    if not may_act { return }

    // A draft that's a listed word leads the list, so it's sent unless the arrows chose another.
    if game.can_charge and @list.active == 0 {
      key.prevent_default()
      game.send_word()
    } else {
      _ = @list.press(key)
    }
  }

  <div class="entry">
    <div
      id={focus.slots_id}
      class="slots"
      role="combobox"
      tabindex="0"
      autofocus
      aria-label="Your word"
      aria-expanded="true"
      aria-controls={@list.id}
      aria-activedescendant={@list.active_id}
      on.keydown={press_in_slots(event)}
    >
      for index in 0..game.herd.limit {
        <span class="slot" class.next={index == game.stones.size}>
          if game.stones.get(index) is some(stone) { <StoneIcon stone={stone}/> }
        </span>
      }
    </div>
    <button
      class="primary charge"
      data-costs
      disabled={not game.can_charge}
      on.click={game.send_word()}
    >
      "Charge!"
    </button>
  </div>
  <p
    class="advice"
    class.notice={game.is_cut_short}
    class.sparring={game.is_sparring}
    role="status"
  >
    {advice()}
  </p>
  <div class="fitting" style.--letters="{game.herd.limit}">
    if game.stones.is_empty() {
      <p class="primer">
        "Find one word that outlasts all three rivals. Letters meet from the front. The winner stays "
        "in, and matching shapes knock each other out."
      </p>
    }
    <combobox.Listbox key={@picks} list={@list} popup_label="Words that fit">
      view row(word) { <span>{word}</span> }
    </combobox.Listbox>
  </div>
  <Keyboard/>
}

fn advice() -> Text {
  if game.is_cut_short { return "Only {game.herd.limit} letters fit here." }
  if game.sparred.count(bout => bout.outcome == :won) == game.herd.rivals.size {
    return "These shapes would beat the whole herd. {about_draft()}"
  }

  about_draft()
}

fn about_draft() -> Text {
  if game.stones.is_empty() {
    return "Spell a word of up to {game.herd.limit} letters, or plan with blank stones."
  }

  if game.verdict is some(charge) {
    if charge.is_victory() { return "{charge.word} has already beaten the whole herd." }
    beaten = charge.outcomes().count(outcome => outcome == :won)
    return "{charge.word} beat {beaten} of the 3. Change it, and charge again."
  }

  if game.can_charge { return "That word is on the list. Ready when you are." }
  match game.fitting_words.size {
    0 => "No listed word of up to {game.herd.limit} letters begins like that."
    1 => "1 listed word fits."
    count if count <= most_words_shown => "{count} listed words fit."
    count => "{count.with_commas()} listed words fit. Here are the {most_words_shown} shortest."
  }
}

// A press on these keys gives the slots the focus, so that Enter still sends the word.
view Keyboard() {
  <div class="keyboard" on.mousedown.prevent={focus.to_slots_in_place()}>
    for shape in Shape.all {
      <div class="keys" role="group" aria-label="{shape.name} letters">
        <span class="shape-name" style.color={alphabet.color(shape)} aria-hidden="true">
          {shape.name}
        </span>
        <Key stone={:blank(shape)} label="Any {shape.name} letter"/>
        for letter in shape.letters.bytes {
          <Key stone={:letter(Letter(letter))} label="{Char(letter)}"/>
        }
        if shape == :straight { <Erasers/> }
      </div>
    }
  </div>
}

view Key(stone: Stone, label: Str) {
  <button class="plain key" aria-label={label} on.click={game.add_stone(stone)}>
    <StoneIcon stone={stone}/>
  </button>
}

view Erasers() {
  <button class="ghost eraser end" on.click={game.clear_slots()}>"Clear"</button>
  <button class="ghost eraser" aria-label="Delete a letter" on.click={game.remove_stone()}>
    <Icon name={icons.delete}/>
  </button>
}
