// What a bout throws about: fallen letters, dust and sparks. Each clash's share of it is worked out
// from how long ago the clash was struck.
import ../rules/bout
import ../rules/draft
import ./duel { Duel }
import ./motion { Point, ease_out, scatter }
import ./scene { Actor, Debris, LooseStone, Puff, Spark }
import ./schedule { run_up, struck_by, time_of }

const gravity = 1500.0

pub fn debris_of(duel: Duel, seconds: F64) -> Debris {
  var debris = Debris { puffs: run_up_dust(duel, seconds) }
  for index, clash in duel.bout.clashes[..struck_by(duel.bout, seconds)] {
    age = seconds - time_of(index)
    stance = duel.locked(index)
    if clash.outcome != :won { debris.stones.push(knocked_off(stance.hero, index, age)) }
    if clash.outcome != :lost {
      debris.stones.push(knocked_off(stance.rival, index + 50, age))
    }

    debris.puffs += kicked_up(stance.hero, index, age) + kicked_up(stance.rival, index + 50, age)
    if age < 0.3 {
      debris.spark = Spark { at: duel.meeting_point(index), share: age / 0.3 }
    }
  }

  debris
}

// The front stone tumbles back over its owner, and lies where it lands.
fn knocked_off(actor: Actor, seed: Int, age: F64) -> LooseStone {
  start = actor.stone_position(0)
  (lift, landing) = (330.0, 4.0 + 10.0 * scatter(seed, 1))
  flight = (lift + (lift * lift + 2.0 * gravity * (landing - start.y)).sqrt()) / gravity
  time = min(age, flight)
  x = start.x - actor.facing * (60.0 + 330.0 * scatter(seed, 2)) * time
  y = start.y - lift * time + gravity * time * time / 2.0
  turn = -actor.facing * (5.9 + 0.8 * scatter(seed, 3)) * time / flight
  LooseStone {
    stone: actor.horn[0],
    at: Point { x, y },
    angle: turn,
    size: 1.08 - 0.36 * time / flight,
  }
}

fn kicked_up(actor: Actor, seed: Int, age: F64) -> List<Puff> {
  var puffs = List<Puff>()
  for i in 0..7 {
    x = actor.feet.x - actor.facing * (30.0 + 22.0 * F64(i))
    if puff(x, actor.facing, seed * 7 + i, age) is some(raised) { puffs.push(raised) }
  }

  puffs
}

fn run_up_dust(duel: Duel, seconds: F64) -> List<Puff> {
  var puffs = List<Puff>()
  if seconds > 2.0 * run_up { return puffs }
  for step in 0..12 {
    raised_at = run_up * F64(step) / 12.0
    for actor in duel.scene(raised_at).actors {
      heel = actor.feet.x - actor.facing * 150.0
      if puff(heel, actor.facing, step, seconds - raised_at) is some(raised) { puffs.push(raised) }
    }
  }

  puffs
}

// A puff of dust swells, drifts backward and is gone in a second.
fn puff(x: F64, facing: F64, seed: Int, age: F64) -> Puff? {
  if not (0.0 <= age < 1.0) { return none }
  spread = ease_out(age)
  Puff {
    at: Point {
      x: x - facing * 90.0 * scatter(seed, 4) * spread,
      y: -50.0 * scatter(seed, 5) * spread,
    },
    radius: 6.0 + (12.0 + 20.0 * scatter(seed, 6)) * spread,
    opacity: 0.75 * (1.0 - age),
  }
}

test "the stones in the dust are the letters that have fallen" {
  duel = Duel { bout: bout.fight(draft.stones_of("HORN"), "JAW"), rival_index: 0 }
  expect debris_of(duel, 1.0).stones.is_empty()
  settled = debris_of(duel, schedule.duration(duel.bout))
  expect draft.spelled_by(settled.stones.map(loose => loose.stone)) == "HOJRNA"
  expect settled.stones.all(stone => 0.0 < stone.at.y < 15.0) and settled.puffs.is_empty()
}
