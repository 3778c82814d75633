// What's on the stage at one instant, as plain values. The ground is at y = 0.
import ../rules/draft { Stone }
import ./motion { Point, mix }

pub table Coat | hide: Str | shade: Str | belly: Str | frill: Str {
  hero         | "#8cc653" | "#5f9a3e"  | "#e4eeae"  | "#f58a3c"
  rust         | "#cf5f55" | "#8f3639"  | "#f7d2b8"  | "#53365e"
  slate        | "#7a92b8" | "#566a94"  | "#d5dff0"  | "#c9504c"
  plum         | "#9a6fb0" | "#704c8a"  | "#e4cdea"  | "#2f8f8a"
}

pub const rival_coats: List<Coat> = [:rust, :slate, :plum]

pub type Mood = calm | fierce | happy | dazed

// A triceratops. It stands with its brow over `feet`, and faces right if `facing` is 1 or left if
// it's -1. Angles are in radians.
pub data Actor {
  coat: Coat,
  feet: Point,
  facing: F64,
  size: F64 = 1.0,
  mood: Mood = :calm,
  stride: F64 = 0.0,       // How far the legs are swung.
  nod: F64 = 0.0,          // How far the head is lowered.
  slump: F64 = 0.0,        // This goes from 0 when standing to 1 when lying down.
  horn: List<Stone> = [],  // The stones on the horn, with the one at its tip first.
  horn_angle: F64 = 1.1,   // How far the horn points above level.
}

// These two say where the head joins the body, and where the horn joins the head.
pub const neck = Point { x: -35.0, y: -85.0 }
const brow_from_neck = Point { x: 31.0, y: -35.0 }

pub const slump_depth = 27.0
pub const stone_spacing = 39.0

// The distance from the brow to the middle of the stone at the tip.
pub fn horn_length(stones: Int) -> F64 { 22.0 + F64(stones) * stone_spacing }

pub fn Actor.brow(self) -> Point {
  offset = neck + brow_from_neck.rotated(@nod)
  @feet + Point { x: offset.x * @facing, y: offset.y + @slump * slump_depth } * @size
}

// The point that's `distance` along the horn, which bows a little between the brow and the tip.
pub fn Actor.along_horn(self, distance: F64) -> Point {
  length = horn_length(@horn.size)
  bow = 0.22 * distance * (1.0 - distance / length)
  offset = Point { x: distance, y: bow }.rotated(-@horn_angle)
  @brow() + Point { x: offset.x * @facing, y: offset.y }
}

pub fn Actor.stone_position(self, index: Int) -> Point {
  @along_horn(horn_length(@horn.size - index))
}

// The part of the world that has to be in view.
pub data Frame { center: F64, width: F64, height: F64 }

// Glides from one frame to another as `share` goes from 0 to 1.
pub fn Frame.toward(self, other: Frame, share: F64) -> Frame {
  eased = share * share * (3.0 - 2.0 * share)
  Frame {
    center: mix(@center, other.center, eased),
    width: mix(@width, other.width, eased),
    height: mix(@height, other.height, eased),
  }
}

pub data LooseStone { stone: Stone, at: Point, angle: F64, size: F64 }
pub data Puff { at: Point, radius: F64, opacity: F64 }

// The flash of a clash. `share` goes from 0 to 1 as it fades.
pub data Spark { at: Point, share: F64 }

pub data Debris { stones: List<LooseStone> = [], puffs: List<Puff> = [], spark: Spark? = none }

// The actors are in order from back to front. The onlookers stand far off, outside the frame.
pub data Scene {
  frame: Frame,
  actors: List<Actor>,
  onlookers: List<Actor> = [],
  debris: Debris = Debris {},
}
