// The scene between charges, where the hero faces the whole herd.
import ../rules/bout { Bout, Outcome, Word }
import ../rules/draft { Stone, stones_of }
import ../rules/shapes { Shape }
import ./motion { Point, arch, mix, scatter }
import ./scene { Actor, Debris, Frame, LooseStone, Scene, horn_length, rival_coats }

pub const hero_size = 0.82

// `horn` is the draft. If that has been sent, `outcomes` says how it fared against each rival, and
// otherwise it's empty.
pub data Lineup { horn: List<Stone>, limit: Size, rivals: List<Word>, outcomes: List<Outcome> }

// `aspect` is the stage's width over its height. On a narrow stage, the animals stand closer.
pub fn Lineup.scene(self, aspect: F64, seconds: F64) -> Scene {
  room = ((aspect - 1.5) / 1.6).clamp(0.0, 1.0)
  spacing = mix(135.0, 250.0, room)
  hero_x = mix(-270.0, -420.0, room)
  var actors: List<Actor> = [@hero(hero_x, seconds)]
  for index, word in @rivals {
    feet = Point { x: F64(index) * spacing, y: 0.0 }
    actors.push(rival(index, word, feet, @outcomes.get(index), seconds))
  }

  // The horns stand more upright where there's less room, so that they don't cross.
  for edit actor in actors { actor.horn_angle += 0.22 * (1.0 - room) }

  (left, right) = (hero_x - mix(170.0, 270.0, room), 2.0 * spacing + mix(130.0, 310.0, room))
  longest = max(@limit, @rivals.map(word => word.size).max() else 0)
  frame = Frame {
    center: (left + right) / 2.0,
    width: right - left,
    height: 165.0 + horn_length(longest),
  }

  stones = if @is_victory() { confetti(frame, seconds) } else { [] }
  Scene { frame, actors, debris: Debris { stones } }
}

fn Lineup.is_victory(self) -> Bool {
  not @outcomes.is_empty() and @outcomes.all(outcome => outcome == :won)
}

// Little blank stones rain down on a victory, and shrink away as they reach the ground.
fn confetti(frame: Frame, seconds: F64) -> List<LooseStone> {
  List.filled_by(42, i => {
    fall = (seconds * mix(0.14, 0.26, scatter(i, 1)) + scatter(i, 2)).floor_mod(1.0)
    x = frame.center + (scatter(i, 3) - 0.5) * frame.width + 24.0 * (seconds * 1.7 + F64(i)).sin()
    LooseStone {
      stone: :blank(Shape.all[i % 3]),
      at: Point { x, y: (fall - 1.0) * 640.0 },
      angle: seconds * 2.0 + F64(i),
      size: 0.36 * min(arch(fall) * 4.0, 1.0),
    }
  })
}

fn Lineup.hero(self, x: F64, seconds: F64) -> Actor {
  is_champion = @is_victory()
  hop = if is_champion { arch((seconds * 1.6).floor_mod(1.0) * 1.4) } else { 0.0 }
  sway = (seconds * 1.5).sin()
  Actor {
    coat: :hero,
    feet: Point { x, y: -30.0 * hop },
    facing: 1.0,
    size: hero_size,
    mood: if is_champion { :happy } else { :calm },
    stride: 0.35 * hop,
    nod: 0.04 * sway - 0.15 * hop,
    horn: @horn,
    horn_angle: 1.15 - 0.015 * sway,
  }
}

fn rival(index: Int, word: Word, feet: Point, outcome: Outcome?, seconds: F64) -> Actor {
  is_beaten = outcome == :won
  sway = (seconds * 1.2 + F64(index) * 2.0).sin()
  Actor {
    coat: rival_coats[index],
    feet,
    facing: -1.0,
    size: rival_size(index),
    mood: if is_beaten { :dazed } else { :fierce },
    nod: 0.04 * sway + (if is_beaten { 0.2 } else { 0.0 }),
    slump: if is_beaten { 1.0 } else { 0.0 },
    horn: stones_of(word),
    horn_angle: (if is_beaten { 0.9 } else { 1.08 }) - 0.015 * sway,
  }
}

// The rivals that watch from afar during one of a horn's bouts. Those beaten earlier lie dazed.
pub fn onlookers(bouts: [Bout], fighting: Size, seconds: F64) -> List<Actor> {
  var actors = List<Actor>()
  for index, bout in bouts {
    if index == fighting { continue }
    outcome: Outcome? = if index < fighting { bout.outcome } else { none }
    actors.push(
      rival(index, bout.rival, Point { x: F64(actors.size) * 230.0, y: 0.0 }, outcome, seconds)
    )
  }

  actors
}

pub fn rival_size(index: Int) -> F64 { 0.94 + 0.05 * F64(index) }
