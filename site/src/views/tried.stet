// The words that were sent against this herd, each of which can be put back in the slots.
import ../game
import ../playback
import ./marks { Mark }

pub view Tried() {
  <div class="tried" role="group" aria-label="Words that you've sent">
    for word in game.record.tried {
      charge = game.herd.charge(word) else continue
      <button class="small" disabled={playback.is_in_bout} on.click={game.choose(word)}>
        {word}
        for index, outcome in charge.outcomes() key index { <Mark outcome={outcome}/> }
      </button>
    }
  </div>
}
