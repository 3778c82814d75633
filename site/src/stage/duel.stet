// Stages a bout. The scene depends only on the time, so a bout can be skipped, hurried or replayed.
import ../rules/bout { Bout }
import ../rules/draft { Stone, stones_of }
import ./lineup { hero_size, rival_size }
import ./motion { Point, arch, ease_out, mix }
import ./scene { Actor, Frame, Scene, horn_length, rival_coats }
import ./schedule { between_clashes, run_up, struck_by, time_of }

// How far apart the middles of two stones are when they touch.
pub const touching = 36.0

// How much ground the loser of a clash gives.
const shove = 30.0

// The two animals, as they stand at some instant.
pub data Stance { hero: Actor, rival: Actor }

// `rival_index` is the rival's place in its herd, which gives it its looks.
pub data Duel { bout: Bout, rival_index: Size }

// Where the horns meet. Long horns meet high up, and the arch sinks as they lose their letters.
pub fn Duel.meeting_point(self, clash: Size) -> Point {
  fallen = @bout.clashes[clash].before
  fewest = min(@bout.hero.size - fallen.hero, @bout.rival.size - fallen.rival)
  ground_won = shove * (F64(fallen.rival) - F64(fallen.hero))
  Point { x: ground_won, y: -72.0 - 0.8 * horn_length(fewest) }
}

// The stance at the very instant of a clash, with the two front letters touching.
pub fn Duel.locked(self, clash: Size) -> Stance {
  fallen = @bout.clashes[clash].before
  hero = Actor {
    coat: :hero,
    feet: Point {},
    facing: 1.0,
    size: hero_size,
    horn: @bout.hero[fallen.hero..],
  }

  rival = Actor {
    coat: rival_coats[@rival_index],
    feet: Point {},
    facing: -1.0,
    size: rival_size(@rival_index),
    horn: stones_of(@bout.rival)[fallen.rival..],
  }

  Stance {
    hero: reaching(hero, @meeting_point(clash)),
    rival: reaching(rival, @meeting_point(clash)),
  }
}

// Places an animal, and tilts its horn, so that its front stone stops just short of the target.
fn reaching(take actor: Actor, target: Point) -> Actor {
  actor.mood = :fierce
  actor.nod = 0.14
  length = horn_length(actor.horn.size)
  actor.horn_angle = ((actor.brow().y - target.y) / length).asin()
  actor.feet.x = target.x - actor.facing * touching / 2.0 - actor.stone_position(0).x
  actor
}

pub fn Duel.scene(self, seconds: F64) -> Scene {
  struck = struck_by(@bout, seconds)
  since = seconds - time_of(struck - 1)
  (stance, frame) = if struck == 0 {
    @running_up(closing(seconds, run_up))
  } else if struck < @bout.clashes.size {
    @between(struck, closing(since, between_clashes))
  } else {
    @aftermath(since)
  }

  Scene { frame, actors: [stance.rival, stance.hero] }
}

// The share of the way to the next clash that the animals have come, from 0 to 1. They arrive
// early, so that the player sees the two letters locked together before one gives.
fn closing(elapsed: F64, allowed: F64) -> F64 { min(elapsed / (allowed - 0.2), 1.0) }

fn Duel.running_up(self, share: F64) -> (Stance, Frame) {
  first = @locked(0)
  (Stance { hero: running(first.hero, share), rival: running(first.rival, share) }, framing(first))
}

fn running(take actor: Actor, share: F64) -> Actor {
  left_to_go = 1.0 - share
  actor.feet.x -= actor.facing * 420.0 * left_to_go
  actor.feet.y -= 9.0 * (left_to_go * 19.0).sin().abs()
  actor.stride = 0.6 * (left_to_go * 19.0).sin()
  actor.nod *= share
  actor.horn_angle += 0.2 * left_to_go
  actor
}

fn Duel.between(self, next: Size, share: F64) -> (Stance, Frame) {
  (from, to) = (@locked(next - 1), @locked(next))
  outcome = @bout.clashes[next - 1].outcome
  stance = Stance {
    hero: rebounding(from.hero, to.hero, share, is_hurt: outcome != :won),
    rival: rebounding(from.rival, to.rival, share, is_hurt: outcome != :lost),
  }

  (stance, framing(from).toward(framing(to), share))
}

// The animal bounces back from one clash, rears, and drives into the next.
fn rebounding(from: Actor, take to: Actor, share: F64, is_hurt: Bool) -> Actor {
  recoil = arch(share).abs().pow(0.6)
  to.feet.x =
    mix(from.feet.x, to.feet.x, share) - to.facing * recoil * (if is_hurt { 52.0 } else { 20.0 })
  to.horn_angle = mix(from.horn_angle, to.horn_angle, ease_out(share)) + 0.14 * recoil
  to.nod -= recoil * (if is_hurt { 0.26 } else { 0.1 })
  to.stride = 0.4 * recoil * (share * 12.0).sin()
  to
}

fn Duel.aftermath(self, since: F64) -> (Stance, Frame) {
  last = @locked(@bout.clashes.size - 1)
  (@settled(last, since), framing(last).toward(framing(@settled(last, 1.0)), min(since * 2.0, 1.0)))
}

fn Duel.settled(self, last: Stance, since: F64) -> Stance {
  Stance {
    hero: settling(last.hero, @bout.hero[@bout.fallen.hero..], since),
    rival: settling(last.rival, stones_of(@bout.rival)[@bout.fallen.rival..], since),
  }
}

// A winner raises what's left of its word and hops. Anyone else skids back and flops down.
fn settling(take actor: Actor, letters_left: [Stone], since: F64) -> Actor {
  share = ease_out(since / 0.7)
  actor.horn = letters_left
  if not letters_left.is_empty() {
    actor.mood = :happy
    actor.nod = mix(actor.nod, -0.15, share)
    actor.horn_angle = mix(actor.horn_angle, 0.9, share)
    actor.feet.y = -22.0 * arch(max(since - 0.5, 0.0).floor_mod(0.5) * 2.0)
  } else {
    actor.mood = :dazed
    actor.feet.x -= actor.facing * 80.0 * share
    actor.slump = share
  }

  actor
}

// The view only half follows the animals, so that a shove can be seen to gain ground.
fn framing(stance: Stance) -> Frame {
  middle = (stance.hero.feet.x + stance.rival.feet.x) / 2.0
  highest = min(stance.hero.stone_position(0).y, stance.rival.stone_position(0).y)
  Frame {
    center: middle / 2.0,
    width: stance.rival.feet.x - stance.hero.feet.x + middle.abs() + 330.0,
    height: max(130.0 - highest, 320.0),
  }
}
