// The canvas, which spans the window and is painted afresh in every frame.
import browser
import ../game
import ../playback
import ./duel { Duel }
import ./brush { Pen }
import ./painter

// The stage leaves this many pixels of the window's height for the header and the controls.
const room_for_controls = 430.0

data Screen { width: F64, height: F64, pixel_ratio: F64 }

fn measure() -> Screen {
  (window_width, window_height) = Window.size()
  width = F64(window_width)
  height = min(F64(window_height) - room_for_controls, width * 0.6).clamp(200.0, 620.0).round()
  Screen { width, height, pixel_ratio: min(window.device_pixel_ratio, 2.0) }
}

var screen = measure()

task follow_window {
  loop {
    await Window.wait_for(["resize"])
    @screen = measure()
  }
}

fn animate(canvas: HTMLCanvasElement) {
  pen = canvas.get_context("2d") else return
  loop {
    now = await Window.next_frame()
    paint(pen, now / 1000.0)
  }
}

fn paint(pen: Pen, seconds: F64) {
  scene = if playback.show is some(show) {
    Duel { bout: show.bout(), rival_index: show.index }.scene(playback.seconds)
  } else {
    game.lineup.scene(@screen.width / @screen.height, seconds)
  }

  (width, height) = (@screen.width * @screen.pixel_ratio, @screen.height * @screen.pixel_ratio)
  painter.paint(pen, game.place.land(), scene, width, height, seconds)
}

pub view Stage() {
  <canvas
    width={(@screen.width * @screen.pixel_ratio).to_int_clamped()}
    height={(@screen.height * @screen.pixel_ratio).to_int_clamped()}
    style.height="{@screen.height}px"
    role="img"
    aria-label="The arena"
    on.mount={await animate(element)}
  ></canvas>
}
