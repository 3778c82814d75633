// The marks that show how a bout went, and how many stars a herd is worth.
import icons { Icon }
import ../rules/bout { Outcome }

pub view Mark(outcome: Outcome) {
  <span class="mark {outcome.name}">
    <span class="sr-only">{outcome.name}</span>
    match outcome {
      :won => <Icon name={icons.check}/>
      :lost => <Icon name={icons.x}/>
      :tied => <Icon name={icons.equal}/>
    }
  </span>
}

pub view StarRow(count: Int) {
  <span class="stars" role="img" aria-label="{count} of 3 stars">
    for star in 1..=3 {
      <span class="star" class.lit={star <= count}><Icon name={icons.star}/></span>
    }
  </span>
}
