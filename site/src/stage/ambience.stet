// All that moves on the stage apart from the bouts themselves. For someone who prefers less motion,
// none of it does.
import ./scene { Spark }
import ./motion

pub const veil_seconds = 0.4

// `seconds` is the clock that clouds drift and animals sway by. `veil` is how thickly dust hides a
// change of scene, from 0 to 1.
pub data Ambience { seconds: F64, veil: F64, can_shake: Bool }

pub fn Ambience.at(now: F64, since_cut: F64, is_calm: Bool) -> Ambience {
  if is_calm {
    return Ambience { seconds: 1.0, veil: 0.0, can_shake: false }
  }

  Ambience { seconds: now, veil: max(1.0 - since_cut / veil_seconds, 0.0), can_shake: true }
}

// How far a clash jolts the picture sideways.
pub fn Ambience.shake(self, flash: Spark?) -> F64 {
  spark = flash else return 0.0
  if @can_shake { 6.0 * (1.0 - spark.share) * (spark.share * 16.0).sin() } else { 0.0 }
}

test "a clash shakes the picture, unless the stage is calm" {
  spark = Spark { at: motion.Point {}, share: 0.1 }
  expect Ambience.at(5.0, 2.0, false).shake(spark) > 5.0
  expect Ambience.at(5.0, 2.0, false).shake(none) == 0.0
  expect Ambience.at(5.0, 2.0, true).shake(spark) == 0.0
}
