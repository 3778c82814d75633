// The sky, hills and ground of each land. They're drawn `height` units tall, at any width.
import browser
import ../rules/trail { Land }
import ./brush { Pen, disc, fill, oval, placed, stroke }
import ./motion { scatter }

pub const height = 400.0
const horizon = 300.0

data Palette {
  sky: Str,
  haze: Str,
  sun: Str,
  far: Str,
  near: Str,
  plants: Str,
  ground: Str,
  dust: Str,
}

fn palette(land: Land) -> Palette {
  match land {
    :ferns => Palette {
      sky: "#5cb3c9",
      haze: "#fbeec1",
      sun: "#fffbe3",
      far: "#9cc7b2",
      near: "#6fab8a",
      plants: "#3f7f63",
      ground: "#cfa96b",
      dust: "#ecd29a",
    }
    :canyon => Palette {
      sky: "#e58a5a",
      haze: "#ffe2a0",
      sun: "#fff6d6",
      far: "#e39a6b",
      near: "#c2633f",
      plants: "#83402f",
      ground: "#cf8550",
      dust: "#efb97e",
    }
    :ash => Palette {
      sky: "#43285a",
      haze: "#f58b5c",
      sun: "#ffd08a",
      far: "#9a5068",
      near: "#5f3652",
      plants: "#3a2340",
      ground: "#7d5a5e",
      dust: "#b08c84",
    }
    :ridge => Palette {
      sky: "#0e1538",
      haze: "#4a5f9e",
      sun: "#eef0ff",
      far: "#35447f",
      near: "#242e60",
      plants: "#161d42",
      ground: "#4b4f7e",
      dust: "#8387b3",
    }
  }
}

pub fn dust_color(land: Land) -> Str { palette(land).dust }

pub fn draw(pen: Pen, land: Land, width: F64, seconds: F64) {
  colors = palette(land)
  draw_sky(pen, colors, width)
  if land == :ridge { draw_stars(pen, width, seconds) } else { draw_clouds(pen, width, seconds) }
  for i in 0..3 { draw_pterosaur(pen, colors.near, i, width, seconds) }
  draw_volcano(pen, colors, width * 0.46, is_erupting: land == :ash, seconds)
  draw_hills(pen, land, colors.far, width, rise: 95.0, seed: 1.0)
  draw_hills(pen, land, colors.near, width, rise: 50.0, seed: 4.2)
  for i in 0..(width / 150.0).to_int_clamped(0, 40) + 1 {
    x = (F64(i) + scatter(i, 1) * 0.8) * 150.0
    placed(
      pen,
      x,
      horizon + 4.0,
      () => draw_tree_fern(pen, colors.plants, seconds + x),
      size: 0.45 + scatter(i, 2) * 0.6,
    )
  }

  draw_ground(pen, colors, width)
}

fn draw_sky(pen: Pen, colors: Palette, width: F64) {
  sky = pen.create_linear_gradient(0, 0, 0, horizon - 30.0)
  sky.add_color_stop(0, colors.sky)
  sky.add_color_stop(1, colors.haze)
  pen.fill_style = sky
  pen.fill_rect(0, 0, width, height)
  for ring in 1..=3 {
    disc(pen, width * 0.16, 105.0, 34.0 + F64(ring) * 20.0, "{colors.sun}18")
  }

  disc(pen, width * 0.16, 105.0, 34.0, colors.sun)
}

fn draw_stars(pen: Pen, width: F64, seconds: F64) {
  for i in 0..70 {
    twinkle = 0.75 + 0.25 * (seconds * 2.0 + F64(i)).sin()
    disc(
      pen,
      scatter(i, 3) * width,
      scatter(i, 4) * 220.0,
      (0.5 + scatter(i, 5)) * twinkle,
      "#eef0ff",
    )
  }

  placed(pen, width * 0.25, 62.0, angle: -0.35, () => {
    fill(pen, "M0-6L170 0L0 6Z", "#ffd9a050")
    fill(pen, "M0-4L90 0L0 4Z", "#ffe9c490")
    disc(pen, 0.0, 0.0, 6.0, "#fff6e0")
  })
}

fn draw_clouds(pen: Pen, width: F64, seconds: F64) {
  for i in 0..5 {
    x = (F64(i) * 0.21 * (width + 300.0) + seconds * (3.0 + F64(i))).floor_mod(width + 300.0)
      - 150.0
    placed(
      pen,
      x,
      45.0 + scatter(i, 6) * 120.0,
      size: 0.6 + scatter(i, 7) * 0.7,
      () => fill(
        pen,
        "M-80 0Q-78-16-54-14Q-44-38-16-28Q8-48 32-22Q56-28 60-12Q80-14 84 0Z",
        "#ffffff38",
      ),
    )
  }
}

fn draw_pterosaur(pen: Pen, color: Str, index: Int, width: F64, seconds: F64) {
  x = (width * 0.3 + F64(index) * 42.0 + seconds * 14.0).floor_mod(width + 200.0) - 100.0
  tip = 7.0 * (seconds * 3.0 + F64(index) * 2.0).sin() - 3.0
  placed(
    pen,
    x,
    60.0 + scatter(index, 8) * 50.0,
    size: 0.8,
    () => fill(pen, "M-20 {tip}Q-9-8 0-1Q9-8 20 {tip}Q9-3 0 4Q-9-3-20 {tip}Z", color),
  )
}

fn draw_volcano(pen: Pen, colors: Palette, x: F64, is_erupting: Bool, seconds: F64) {
  placed(pen, x, horizon, () => {
    for i in 0..9 {
      age = (F64(i) / 9.0 + seconds * 0.04).floor_mod(1.0)
      pen.global_alpha = 0.3 * (1.0 - age)
      smoke = if is_erupting { colors.plants } else { colors.sun }
      disc(
        pen,
        age * age * 110.0 + scatter(i, 9) * 10.0,
        -150.0 - age * 120.0,
        10.0 + age * 30.0,
        smoke,
      )
    }

    pen.global_alpha = 1.0
    fill(pen, "M-210 0Q-70-60-26-156L-8-150L8-154L24-158Q70-60 220 0Z", colors.far)
    fill(pen, "M8-154L24-158Q70-60 220 0H70Q20-70 8-154Z", "#00000010")
    if is_erupting {
      fill(
        pen,
        "M-26-156L-8-150L8-154L24-158L33-138L22-140L24-108L10-136L-2-122L-8-138L-30-104L-22-140L-33-141Z",
        "#ffb04d",
      )
    }
  })
}

fn draw_hills(pen: Pen, land: Land, color: Str, width: F64, rise: F64, seed: F64) {
  pen.fill_style = color
  pen.begin_path()
  pen.move_to(0, horizon + 10.0)
  for step in 0..(width / 12.0).to_int_clamped(0, 500) + 2 {
    x = F64(step) * 12.0
    pen.line_to(x, horizon - rise * skyline(land, x / 130.0 + seed))
  }

  pen.line_to(width + 24.0, horizon + 10.0)
  pen.fill()
}

// The height of the hills, from about 0 to 1: rolling, flat-topped or jagged, to suit the land.
fn skyline(land: Land, x: F64) -> F64 {
  wave = 0.5 + 0.3 * x.sin() + 0.2 * (x * 2.3 + 1.0).sin()
  match land {
    :ferns | :ash => wave
    :canyon => ((wave - 0.5) * 6.0).clamp(0.0, 0.9) + wave * 0.35
    :ridge => wave * 0.8 + (x.floor_mod(0.9) - 0.45).abs()
  }
}

fn draw_tree_fern(pen: Pen, color: Str, seconds: F64) {
  stroke(pen, "M0 0Q6-35 0-70", color, 6.0)
  for frond in 0..7 {
    angle = F64(frond - 3) * 0.58 + seconds.sin() * 0.04
    bend = F64(frond - 3) * 4.0
    placed(pen, 0.0, -68.0, angle: angle, () => fill(pen, "M0 0Q-11-24 {bend}-44Q7-22 0 0Z", color))
  }
}

fn draw_ground(pen: Pen, colors: Palette, width: F64) {
  pen.fill_style = colors.ground
  pen.fill_rect(0, horizon, width, height - horizon)
  oval(pen, width / 2.0, 358.0, width * 0.47, 38.0, "{colors.dust}90")
  for i in 0..40 {
    size = 1.5 + scatter(i, 10) * 4.0
    oval(
      pen,
      scatter(i, 11) * width,
      horizon + 8.0 + scatter(i, 12) * 88.0,
      size,
      size * 0.45,
      "#00000020",
    )
  }
}
