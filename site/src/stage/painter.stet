// Paints a scene in front of its landscape.
import browser
import ../rules/trail { Land }
import ./brush { Pen }
import ./landscape
import ./scene { Frame, Scene }
import ./triceratops

// The animals' feet are this far down the landscape.
const ground_line = 366.0

// The most that the world can be enlarged with all of the frame still in view.
fn zoom_for(frame: Frame, width: F64) -> F64 {
  min(width / frame.width, (ground_line - 10.0) / frame.height)
}

// `width` and `height` are in the canvas's own pixels.
pub fn paint(pen: Pen, land: Land, scene: Scene, width: F64, height: F64, seconds: F64) {
  scale = height / landscape.height
  pen.reset_transform()
  pen.scale(scale, scale)
  pen.line_cap = :round
  pen.line_join = :round
  landscape.draw(pen, land, width / scale, seconds)

  zoom = zoom_for(scene.frame, width / scale)
  pen.translate(width / scale / 2.0, ground_line)
  pen.scale(zoom, zoom)
  pen.translate(-scene.frame.center, 0)
  for actor in scene.actors { triceratops.draw(pen, actor, seconds) }
  for actor in scene.actors { triceratops.draw_horn(pen, actor) }
}
