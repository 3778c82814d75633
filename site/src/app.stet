// The page: the stage on top, with the player's panel and the herd's below it.
import widgets/toasts
import widgets/tooltips
import ./focus
import ./game
import ./playback
import ./pointer
import ./rules/draft { stone_for_key }
import ./stage/stage { Stage }
import ./views/forge { Forge }
import ./views/masthead { Masthead }
import ./views/ringside { Commentary, Ringside }
import ./views/rivals { Rivals }
import ./views/stakes { Stakes }
import ./views/tried { Tried }
import ./views/victory { Victory }

// The player can type from anywhere on the page.
fn press_on_page(key: KeyEvent) {
  if key.ctrl or key.meta or key.alt { return }

  // An Escape that's held down would skip a bout and then clear its results too.
  if key.repeat and key.key == "Escape" { return }
  if playback.is_playing {
    if key.key == "Escape" { playback.stop() }
    return
  }

  if playback.is_stepping {
    press_while_stepping(key)
    return
  }

  match key.key {
    "Backspace" => game.remove_stone()
    "Escape" => game.clear_slots()

    // This Enter can send the word, but never picks from the list. It's only for when no control
    // has the focus, since a button has its own use for Enter, and so do the slots
    // (views/forge.stet).
    "Enter" if key.target_is_self => {
      may_act = game.note_enter(key)
      if may_act { game.send_word() }
      return
    }
    else => game.add_stone(stone_for_key(key.key) else return)
  }

  key.prevent_default()
  focus.to_slots()
}

fn press_while_stepping(key: KeyEvent) {
  match key.key {
    "Escape" => playback.finish_stepping()
    "ArrowRight" => playback.step_forward()
    "ArrowLeft" => playback.step_back()
    else => return
  }

  key.prevent_default()
}

view Page() {
  <div class="game dark" on.keydown={press_on_page(event)} on.mount={pointer.watch()}>
    <Masthead/>
    <main>
      <div id="stage" class="stage">
        <Stage/>
        if playback.show is some(show) { <Commentary show={show}/> }
      </div>
      <div class="panels" class.in-bout={playback.is_in_bout}>
        <section class="herd" aria-label="The herd"><Rivals/><Stakes/></section>
        if not game.record.tried.is_empty() { <Tried/> }
        <section class="player" aria-label="Your horn">
          if playback.show is some(show) {
            <Ringside show={show}/>
          } else if game.winning_word is some(word) {
            <Victory word={word}/>
          } else {
            <Forge/>
          }
        </section>
      </div>
    </main>
    <toasts.ToastList/>
    <tooltips.Tooltips/>
  </div>
}
