// The canvas, which spans the window and is painted afresh in every frame.
import browser
import ../game
import ../playback
import ../rules/draft { title_of }
import ./ambience { Ambience, veil_seconds }
import ./debris { debris_of }
import ./duel { Duel }
import ./lineup { onlookers }
import ./painter { Picture }
import ./scene { Scene }

// The stage leaves this many pixels of the window's height for the header and the controls.
const room_for_controls = 400.0

data Screen { width: F64, height: F64, pixel_ratio: F64 }

fn measure() -> Screen {
  (window_width, window_height) = Window.size()
  width = F64(window_width)
  height = min(F64(window_height) - room_for_controls, width * 0.56).clamp(200.0, 620.0).round()
  Screen { width, height, pixel_ratio: min(window.device_pixel_ratio, 2.0) }
}

var screen = measure()
live pixels_wide = (@screen.width * @screen.pixel_ratio).round()
live pixels_high = (@screen.height * @screen.pixel_ratio).round()

task follow_window {
  loop {
    await Window.wait_for(["resize"])
    @screen = measure()
  }
}

// The stage cuts to a new scene whenever this changes.
live cut = (game.place, playback.show?.index)

fn animate(canvas: HTMLCanvasElement) {
  pen = canvas.get_context("2d") else return
  var shown = @cut, cut_at = -veil_seconds
  loop {
    now = (await Window.next_frame()) / 1000.0
    if shown != @cut { (shown, cut_at) = (@cut, now) }

    is_calm = Window.matches_media("(prefers-reduced-motion: reduce)")
    ambience = Ambience.at(now, now - cut_at, is_calm)
    picture = Picture { land: game.place.land(), scene: scene_at(ambience.seconds), ambience }
    painter.paint(pen, picture, @pixels_wide, @pixels_high)
  }
}

fn scene_at(seconds: F64) -> Scene {
  show = playback.show else return game.lineup.scene(@screen.width / @screen.height, seconds)
  duel = Duel { bout: show.bout(), rival_index: show.index }
  Scene {
    ..duel.scene(playback.seconds),
    onlookers: onlookers(show.bouts, show.index, seconds),
    debris: debris_of(duel, playback.seconds),
  }
}

fn description() -> Text {
  if playback.show is some(show) {
    return "{title_of(show.bout().hero)} and {show.bout().rival} lock horns"
  }

  "A young triceratops faces {game.herd.rivals.join(", ")}"
}

pub view Stage() {
  <canvas
    width={@pixels_wide.to_int_clamped()}
    height={@pixels_high.to_int_clamped()}
    style.height="{@screen.height}px"
    role="img"
    aria-label={description()}
    on.mount={await animate(element)}
  ></canvas>
}
