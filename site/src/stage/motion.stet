// Small sums that the drawings and their movements share.
import math { pi }

// A position, with y pointing down.
pub data Point { x: F64 = 0.0, y: F64 = 0.0 }
pub Point is vector

pub fn Point.rotated(self, angle: F64) -> Point {
  Point { x: @x * angle.cos() - @y * angle.sin(), y: @x * angle.sin() + @y * angle.cos() }
}

pub fn mix(from: F64, to: F64, share: F64) -> F64 { from + (to - from) * share }

// Goes from 0 to 1, starting fast and settling gently.
pub fn ease_out(share: F64) -> F64 { 1.0 - (1.0 - share.clamp(0.0, 1.0)).powi(3) }

// Goes from 0 up to 1 and back to 0.
pub fn arch(share: F64) -> F64 { (share.clamp(0.0, 1.0) * pi).sin() }

// A number from 0 to 1 that looks random, but is the same in every frame.
pub fn scatter(item: Int, trait_number: Int) -> F64 {
  ((F64(item) * 127.1 + F64(trait_number) * 311.7).sin() * 43758.5453).floor_mod(1.0)
}
