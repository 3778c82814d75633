// The bar along the top: the game's name, where the player is, and the ways to go elsewhere.
import icons { Icon }
import ../alphabet
import ../calendar
import ../game
import ../rules/bout { Word }
import ../rules/shapes { Letter, shape_of }
import ../sound
import ../travel
import ./help { Help }
import ./trail_map { TrailMap }

pub view Masthead() {
  var is_map_open = false
  var is_help_open = false

  <header class="masthead">
    <h1 aria-label="Locking Horns"><Lettering word="LOCKING"/><Lettering word="HORNS"/></h1>
    <p class="whereabouts">
      <strong>{game.place.land().title}</strong> <span>{game.place.title()}</span>
    </p>
    <nav>
      <button class="ghost" aria-label="Trail" on.click={@is_map_open = true}>
        <Icon name={icons.map}/><span class="wide-only">"Trail"</span>
      </button>
      <button class="ghost" aria-label="Daily" on.click={travel.go_to(calendar.todays_place())}>
        <Icon name={icons.calendar_days}/><span class="wide-only">"Daily"</span>
      </button>
      <button class="ghost" aria-label="How to play" on.click={@is_help_open = true}>
        <Icon name={icons.circle_question_mark}/><span class="wide-only">"How to play"</span>
      </button>
      <button
        class="ghost"
        aria-label={if sound.is_muted { "Turn sound on" } else { "Turn sound off" }}
        on.click={sound.toggle()}
      >
        <Icon name={if sound.is_muted { icons.volume_x } else { icons.volume_2 }}/>
      </button>
    </nav>
  </header>
  if @is_help_open { <Help on.close={@is_help_open = false}/> }
  if @is_map_open { <TrailMap on.close={@is_map_open = false}/> }
}

// A word in the game's own capitals, with each letter in its shape's color.
view Lettering(word: Word) {
  <svg viewBox="-7 -9 {word.size * 14} 18" aria-hidden="true">
    for index, byte in word.bytes key index {
      letter = Letter(byte)
      <path
        d={alphabet.strokes(letter)}
        stroke={alphabet.color(shape_of(letter))}
        transform="translate({index * 14})"
      />
    }
  </svg>
}
