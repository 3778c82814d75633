// The rules, with an example that the real rules fight.
import icons { Icon }
import widgets/dialog
import ../address_bar
import ../rules/bout { fight }
import ../rules/draft { stones_of }
import ../rules/shapes { Shape }
import ./ringside { Clashes }
import ./stones { StoneIcon, StoneRow }

const example = fight(stones_of("HORN"), "MAUL")

pub view Help(on.close) {
  var example_link = address_bar.link_to("PIZZA-TACO-CURRY")

  <dialog.Dialog aria-label="How to play" on.close={on.close()}>
    <div class="sheet help">
      <header>
        <h2>"How to play"</h2>
        <button class="ghost icon" aria-label="Close" on.click={on.close()}>
          <Icon name={icons.x}/>
        </button>
      </header>
      <p>
        "Find "
        <strong>"one word"</strong>
        " that outlasts all three rivals. Every letter has a shape."
      </p>
      <ul>
        for shape in Shape.all {
          <li>
            <StoneIcon stone={:blank(shape)}/>
            <span>
              <strong>{shape.name}</strong> " ({shape.description}) beats {shape.prey().name}"
            </span>
          </li>
        }
      </ul>
      <p>
        "The two front letters meet. The winner stays to face the next letter, and matching shapes knock "
        "each other out. You win a bout if you have a letter left when the rival has none."
      </p>
      <figure>
        <div class="row">
          <StoneRow stones={example.hero}/> "against" <StoneRow stones={stones_of(example.rival)}/>
        </div>
        <div class="row">
          <Clashes bout={example} count={example.clashes.size}/>
          <figcaption>
            "H beats M and A, and falls to U. O and U both fall. R beats L, so HORN wins."
          </figcaption>
        </div>
      </figure>
      <p>
        "Your word starts each bout whole. It has to be on the game's list, and fit the slots. To plan in "
        "shapes, put down "
        <strong>"blank stones"</strong>
        " (the keys 1, 2 and 3), and pick from the words that fit."
      </p>
      <p>
        "Win with your first word and no hints for three stars. One or two misses or hints leave you two "
        "stars, and any more leave you one."
      </p>
      <p>
        <strong>"Spar"</strong>
        " shows how your stones would fare against each rival, without sending them. It's free at herds "
        "1 to 3, and at any herd that you've beaten. Elsewhere it counts as two misses, once for each herd."
      </p>
      <p>
        <strong>"Step through"</strong>
        " any result, for free, to see its bout one clash at a time. Use Next and Back, or the right and "
        "left arrows. Done or Escape goes back to your word."
      </p>
      <p>
        <strong>"Dare a friend"</strong>
        " with a herd of your own, by writing three rivals in a link:"
      </p>
      <p><code>{@example_link}</code></p>
      <p>
        "Each has three to seven letters from A to Z, and needn't be a listed word. The three have to "
        "differ, and at least five listed words have to beat them all, so open your link before you send it."
      </p>
    </div>
  </dialog.Dialog>
}
