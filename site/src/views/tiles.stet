// Letters on their stones, in the markup.
import icons { Icon }
import ../alphabet
import ../rules/bout { Outcome, Word }
import ../rules/draft { Stone, stones_of }
import ../rules/shapes { Shape }

pub view Tile(stone: Stone, is_fallen: Bool = false) {
  <span class="tile {stone.shape().name}" class.fallen={is_fallen}>
    <svg viewBox="-21 -21 42 42" aria-hidden="true">
      <path d={alphabet.outline(stone.shape())} fill={alphabet.color(stone.shape())}/>
      if stone is :letter(letter) { <path class="letter" d={alphabet.strokes(letter)}/> }
    </svg>
    <span class="sr-only">
      if stone is :letter(letter) { "{Char(letter)} " }
      {stone.shape().name}
      if is_fallen { ", out" }
    </span>
  </span>
}

pub view Tiles(word: Word, fallen: Size = 0) { <Stones stones={stones_of(word)} fallen={fallen}/> }

// A row of stones, whose first `fallen` have been knocked out.
pub view Stones(stones: [Stone], fallen: Size = 0) {
  <span class="tiles">
    for index, stone in stones key index { <Tile stone={stone} is_fallen={index < fallen}/> }
  </span>
}

// The one rule that the player has to keep in mind.
pub view Cycle() {
  <p class="cycle">
    for shape in Shape.all { <Tile stone={:blank(shape)}/> " beats " }
    <Tile stone={:blank(:round)}/>
  </p>
}

pub view Mark(outcome: Outcome) {
  <span class="mark {outcome.name}">
    <span class="sr-only">{outcome.name}</span>
    match outcome {
      :won => <Icon name={icons.check}/>
      :lost => <Icon name={icons.x}/>
      :tied => <Icon name={icons.equal}/>
    }
  </span>
}

pub view StarRow(count: Int) {
  <span class="stars" role="img" aria-label="{count} of 3 stars">
    for star in 1..=3 {
      <span class="star" class.lit={star <= count}><Icon name={icons.star}/></span>
    }
  </span>
}
