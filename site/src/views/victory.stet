// What the player sees once a word has beaten the whole herd.
import icons { Icon }
import widgets/toasts
import ../address_bar
import ../game
import ../rules/address { name_of }
import ../rules/boast { boast }
import ../rules/bout { Word }
import ../rules/draft { stones_of }
import ../rules/trail { last_stop }
import ../travel
import ./marks { StarRow }
import ./stones { StoneRow }

const most_others_shown = 10

pub view Victory(word: Word) {
  live winners = game.herd.winners

  <div class="victory">
    <div class="row">
      <StoneRow stones={stones_of(word)}/><StarRow count={game.record.stars else 0}/>
    </div>
    <h2 role="status">"{word} outlasts the whole herd!"</h2>
    <p class="advice">
      "{@winners.size.with_commas()} of the {game.herd.playable.size.with_commas()} words within the limit can do it. "
      "Others include {spread(@winners.filter(other => other != word)).join(", ")}."
    </p>
    if game.place == :trail(last_stop) {
      <p>
        "That's the end of the trail, with {game.progress.trail_stars()} of {3 * last_stop} stars. The valley is yours."
      </p>
    }
    <div class="row">
      <Onward is_main/>
      if game.place is :daily(_) | :friend(_) {
        <button on.click={await copy_result()}><Icon name={icons.share_2}/>"Copy result"</button>
      }
      <button on.click={game.clear_slots()}>"Try another word"</button>
    </div>
  </div>
}

fn copy_result() {
  // The address itself may say "daily", which is another herd tomorrow.
  link = address_bar.link_to(name_of(game.place))
  if await Clipboard.write("{boast(game.place, game.herd, game.record)}\n{link}") {
    toasts.show("Copied. It doesn't give your word away.", kind: :success)
  } else {
    toasts.show("This browser wouldn't copy it.", kind: :error)
  }
}

// A few of the words, taken evenly from A to Z.
fn spread(words: [Word]) -> List<Word> {
  count = min(words.size, most_others_shown)
  List.filled_by(count, index => words[index * words.size / count])
}

// The way on from a herd that's been beaten.
pub view Onward(is_main: Bool = false) {
  <button
    class.primary={is_main}
    class.small={not is_main}
    autofocus={is_main}
    on.click={travel.go_on()}
  >
    match game.place {
      :trail(stop) => if stop < last_stop { "Next herd" } else { "On to the daily herd" }
      :daily(_) | :friend(_) => "Back to the trail"
    }
    <Icon name={icons.arrow_right}/>
  </button>
}
