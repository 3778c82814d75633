// Draws a triceratops. Every part is drawn facing right, and the whole is mirrored for a rival.
import browser
import math { tau }
import ../alphabet { ink }
import ../rules/draft { Stone }
import ./brush { Pen, disc, fill, oval, placed, stroke }
import ./scene { Actor, Coat, Mood, horn_length, neck, slump_depth }

const ivory = "#fff3d6"
const old_ivory = "#dcc59b"

pub fn draw(pen: Pen, actor: Actor, seconds: F64) {
  middle = actor.feet.x - 88.0 * actor.facing * actor.size
  oval(pen, middle, 0.0, 128.0 * actor.size, 11.0, "#2b1a1730")
  pen.save()
  pen.translate(actor.feet.x, actor.feet.y)
  pen.scale(actor.facing * actor.size, actor.size)
  pen.translate(0, actor.slump * slump_depth)
  draw_legs(pen, actor, 20.0, -actor.stride, actor.coat.shade)
  draw_body(pen, actor.coat, wag: (seconds * 2.2 + actor.size * 40.0).sin() * 9.0)
  draw_legs(pen, actor, 0.0, actor.stride, actor.coat.hide)
  placed(pen, neck.x, neck.y, angle: actor.nod, () => draw_head(pen, actor, seconds))
  if actor.mood == :dazed { draw_dizziness(pen, seconds) }
  pen.restore()
}

fn draw_body(pen: Pen, coat: Coat, wag: F64) {
  tail = "C-190-88-220-70-252 {wag - 80.0}C-235-50-195-44-160-46"
  body = "M-30-100C-60-135-125-152-165-112{tail}C-135-24-66-24-30-56Z"
  fill(pen, body, coat.hide)
  fill(pen, "M-160-46C-135-24-66-24-30-56C-70-44-120-44-160-46Z", coat.belly)
  stroke(pen, body, coat.shade, 2.5)
  fill(
    pen,
    "M-82-130Q-84-108-94-98Q-100-116-98-133ZM-112-134Q-112-110-122-98Q-130-116-128-132ZM-141-128Q-139-110-148-100Q-156-110-155-121ZM-168-109Q-168-96-175-88Q-181-93-180-99Z",
    coat.shade,
  )
}

// The legs fold forward under the body as it slumps.
fn draw_legs(pen: Pen, actor: Actor, shift: F64, swing: F64, color: Str) {
  fold = actor.slump * -1.15
  placed(
    pen,
    shift - 146.0,
    -62.0,
    angle: fold + swing,
    () => draw_leg(pen, actor.coat, 25.0, color),
  )
  placed(
    pen,
    shift - 68.0,
    -62.0,
    angle: fold - swing,
    () => draw_leg(pen, actor.coat, 18.0, color),
  )
}

fn draw_leg(pen: Pen, coat: Coat, girth: F64, color: Str) {
  leg =
    "M{-girth} -10Q{-girth} 16-14 30L-16 54Q-17 62-9 62H13Q19 62 17 54L14 30Q{girth} 14 {girth} -10"
  fill(pen, leg, color)
  stroke(pen, leg, coat.shade, 2.5)
  fill(pen, "M-6 62Q-2 51 2 62ZM3 62Q7 51 11 62ZM12 62Q15 51 20 62Z", ivory)
}

fn draw_head(pen: Pen, actor: Actor, seconds: F64) {
  coat = actor.coat
  placed(pen, -4.0, -24.0, angle: -0.42, () => draw_frill(pen, coat))
  fill(pen, "M38-30Q52-48 72-56Q62-38 54-22Z", old_ivory)
  fill(pen, "M62-14Q68-30 82-38Q82-20 78-6Z", ivory)
  fill(pen, "M2 24L-6 44L16 32Z", old_ivory)
  skull = "M-4-26C14-44 46-36 62-19C76-13 88-4 88 12C80 32 50 38 24 34C-2 31-16 4-4-26Z"
  fill(pen, skull, coat.hide)
  fill(pen, "M84 19C72 34 48 38 24 34C16 33 10 30 5 26C30 30 60 28 84 19Z", coat.belly)
  stroke(pen, skull, coat.shade, 2.5)
  fill(pen, "M78-9C94-4 101 12 95 29C91 21 84 17 74 17C80 10 81 0 78-9Z", coat.shade)
  oval(pen, 68.0, -2.0, 3.2, 2.2, coat.shade)
  oval(pen, 22.0, 11.0, 9.0, 6.0, "{coat.frill}55")
  stroke(pen, mouth(actor.mood), ink, 2.4)
  is_blinking = (seconds + actor.size * 37.0).floor_mod(4.3) < 0.12
  placed(pen, 34.0, -9.0, () => draw_eye(pen, actor, is_blinking))
}

fn draw_frill(pen: Pen, coat: Coat) {
  for knob in 0..9 {
    angle = 1.95 + F64(knob) * 0.42
    placed(
      pen,
      36.0 * angle.cos(),
      54.0 * angle.sin(),
      angle: angle,
      () => fill(pen, "M-4-9Q8-6 13 0Q8 6-4 9Z", ivory),
    )
  }

  oval(pen, 0.0, 0.0, 39.0, 57.0, coat.shade)
  oval(pen, 1.0, 0.0, 34.0, 51.0, coat.frill)
  for spot in 0..5 {
    angle = 2.6 + F64(spot) * 0.6
    disc(pen, 22.0 * angle.cos(), 36.0 * angle.sin(), 5.5, "{coat.belly}b0")
  }
}

table mouth(mood: Mood) -> Str {
  :calm   => "M74 17Q56 22 44 16"
  :fierce => "M74 17Q56 14 45 22"
  :happy  => "M74 17Q52 30 38 11"
  :dazed  => "M74 17Q67 23 61 18T48 19"
}

fn draw_eye(pen: Pen, actor: Actor, is_blinking: Bool) {
  if actor.mood == :dazed { return stroke(pen, "M-6-6L6 6M6-6L-6 6", ink, 3.0) }
  if actor.mood == :happy { return stroke(pen, "M-8 3Q0-9 8 3", ink, 3.0) }
  if is_blinking { return stroke(pen, "M-8 0Q0 5 8 0", ink, 2.6) }

  // The young hero has larger eyes than its elders.
  radius = if actor.coat == :hero { 10.5 } else { 8.0 }
  disc(pen, 0.0, 0.0, radius, "#ffffff")
  disc(pen, 2.4, 0.5, radius * 0.62, ink)
  disc(pen, 4.0, -1.5, radius * 0.22, "#ffffff")
  if actor.mood == :fierce {
    fill(pen, "M-12-13H12V-1Z", actor.coat.hide)
    stroke(pen, "M-10-12L12-2", ink, 3.2)
  }
}

fn draw_dizziness(pen: Pen, seconds: F64) {
  for star in 0..3 {
    angle = seconds * 3.5 + F64(star) * tau / 3.0
    placed(
      pen,
      -12.0 + 42.0 * angle.cos(),
      -172.0 + 9.0 * angle.sin(),
      angle: angle,
      () => fill(pen, "M0-9L2.6-2.6L9 0L2.6 2.6L0 9L-2.6 2.6L-9 0L-2.6-2.6Z", "#fff2a8"),
    )
  }
}

// The horn is drawn apart from its owner, so that no other animal can hide its letters.
pub fn draw_horn(pen: Pen, actor: Actor) {
  length = horn_length(actor.horn.size) + 32.0
  pieces = 20
  for (color, edge) in [(old_ivory, 3.0), (ivory, 0.0)] {
    for piece in 0..pieces {
      share = F64(piece) / F64(pieces)
      from = actor.along_horn(length * share)
      to = actor.along_horn(length * (share + 1.0 / F64(pieces)))
      stroke(pen, "M{from.x} {from.y}L{to.x} {to.y}", color, 14.0 * (1.0 - share * share) + edge)
    }
  }

  for index, stone in reverse actor.horn {
    at = actor.stone_position(index)
    placed(pen, at.x, at.y, size: 1.08, () => draw_stone(pen, stone))
  }
}

pub fn draw_stone(pen: Pen, stone: Stone) {
  outline = alphabet.outline(stone.shape())
  fill(pen, outline, alphabet.color(stone.shape()))
  stroke(pen, outline, ink, 2.0)
  if stone is :letter(letter) { stroke(pen, alphabet.strokes(letter), ink, 2.7) }
}
