// Paints a scene in front of its landscape.
import browser
import math { tau }
import ../rules/trail { Land }
import ./ambience { Ambience }
import ./brush { Pen, disc, placed, stroke }
import ./landscape
import ./motion { ease_out }
import ./scene { Debris, Frame, Scene, Spark }
import ./triceratops

// The animals' feet are this far down the landscape.
const ground_line = 366.0

// One frame's worth of painting.
pub data Picture { land: Land, scene: Scene, ambience: Ambience }

// The most that the world can be enlarged with all of the frame still in view.
fn zoom_for(frame: Frame, width: F64) -> F64 {
  min(width / frame.width, (ground_line - 10.0) / frame.height)
}

pub fn paint(pen: Pen, picture: Picture, pixels_wide: F64, pixels_high: F64) {
  scale = pixels_high / landscape.height
  width = pixels_wide / scale
  pen.reset_transform()
  pen.scale(scale, scale)
  pen.line_cap = :round
  pen.line_join = :round
  landscape.draw(pen, picture.land, width, picture.ambience.seconds)
  placed(pen, width - 150.0, 310.0, size: 0.27, () => {
    for actor in picture.scene.onlookers { triceratops.draw(pen, actor, picture.ambience.seconds) }
  })

  zoom = zoom_for(picture.scene.frame, width)
  left = width / 2.0 - picture.scene.frame.center * zoom
  shake = picture.ambience.shake(picture.scene.debris.spark)
  placed(pen, left + shake, ground_line, size: zoom, () => draw_action(pen, picture))

  pen.global_alpha = picture.ambience.veil
  pen.fill_style = landscape.dust_color(picture.land)
  pen.fill_rect(0, 0, width, landscape.height)
  pen.global_alpha = 1.0
}

fn draw_action(pen: Pen, picture: Picture) {
  Scene { actors, debris, .. } = picture.scene
  for actor in actors { triceratops.draw(pen, actor, picture.ambience.seconds) }
  draw_dust(pen, debris, landscape.dust_color(picture.land))
  if debris.spark is some(spark) { draw_spark(pen, spark) }
  for actor in actors { triceratops.draw_horn(pen, actor) }
  for loose in debris.stones {
    placed(
      pen,
      loose.at.x,
      loose.at.y,
      angle: loose.angle,
      size: loose.size,
      () => triceratops.draw_stone(pen, loose.stone),
    )
  }
}

fn draw_dust(pen: Pen, debris: Debris, color: Str) {
  for puff in debris.puffs {
    pen.global_alpha = puff.opacity
    disc(pen, puff.at.x, puff.at.y, puff.radius, color)
  }

  pen.global_alpha = 1.0
}

fn draw_spark(pen: Pen, spark: Spark) {
  (inner, outer) = (22.0 + 60.0 * spark.share, 30.0 + 54.0 * ease_out(spark.share))
  for ray in 0..10 {
    placed(
      pen,
      spark.at.x,
      spark.at.y,
      angle: F64(ray) * tau / 10.0,
      () => stroke(pen, "M{inner} 0H{outer}", "#fffbe3", 6.0 - 5.0 * spark.share),
    )
  }
}
