// Letters on their stones, in the markup.
import ../alphabet
import ../rules/draft { Stone }
import ../rules/shapes { Shape }

pub view StoneIcon(stone: Stone, is_fallen: Bool = false) {
  <span class="stone {stone.shape().name}" class.fallen={is_fallen}>
    <svg viewBox="-21 -21 42 42" aria-hidden="true">
      <path d={alphabet.outline(stone.shape())} fill={alphabet.color(stone.shape())}/>
      if stone is :letter(letter) { <path class="letter" d={alphabet.strokes(letter)}/> }
    </svg>
    <span class="sr-only">
      if stone is :letter(letter) { "{Char(letter)} " }
      {stone.shape().name}
      if is_fallen { ", out" }
    </span>
  </span>
}

// A row of stones, whose first `fallen` have been knocked out.
pub view StoneRow(stones: [Stone], fallen: Size = 0) {
  <span class="stones">
    for index, stone in stones key index { <StoneIcon stone={stone} is_fallen={index < fallen}/> }
  </span>
}

// The one rule that the player has to keep in mind.
pub view Cycle() {
  <p class="cycle">
    for shape in Shape.all { <StoneIcon stone={:blank(shape)}/> " beats " }
    <StoneIcon stone={:blank(:round)}/>
  </p>
}
