import ../rules/bout { Word, fight }
import ../rules/words
import ./debris { debris_of }

fn spelling(actor: Actor) -> Text { draft.spelled_by(actor.horn) else "" }

test "the horns lose their letters clash by clash, and the loser ends up dazed" {
  duel = Duel { bout: fight(stones_of("HORN"), "JAW"), rival_index: 1 }
  horns =
    [0.5, 1.5, 2.3, 3.2, 4.0].map(seconds => duel.scene(seconds).actors.map(spelling).join(" "))
  expect horns == ["JAW HORN", "JAW ORN", "AW RN", "AW N", "W "]
  expect duel.scene(5.0).actors.map(actor => actor.mood) == [:happy, :dazed]
}

test "at each clash, the two letters that the rules name are touching" (a: u16, b: u16) {
  bout = fight(stones_of(words.all[a % words.all.size]), words.all[b % words.all.size])
  duel = Duel { bout, rival_index: 2 }
  for index, clash in bout.clashes {
    [rival, hero] = duel.scene(time_of(index) - 1e-9).actors else panic("a duel has two actors")
    expect hero.horn[0] == bout.hero[clash.before.hero]
    expect rival.horn[0] == :letter(bout.rival[clash.before.rival])
    gap = rival.stone_position(0) - hero.stone_position(0)
    expect gap.x.is_near(touching, 0.1) and gap.y.abs() < 0.1
  }
}

test "a paused bout has just the stones that are left on its horns, and the rest on the ground" (
  first: Stone,
  rest: List<Stone>,
  pick: u16,
) {
  bout = fight([first] + rest[..min(rest.size, 5)], words.all[pick % words.all.size])
  duel = Duel { bout, rival_index: 0 }
  for struck in 0..=bout.clashes.size {
    seconds = schedule.pause_after(bout, struck)
    expect struck_by(bout, seconds) == struck
    fallen = schedule.fallen_after(bout, struck)
    expect duel.scene(seconds).actors.map(actor => actor.horn)
      == [stones_of(bout.rival)[fallen.rival..], bout.hero[fallen.hero..]]
    expect debris_of(duel, seconds).stones.size == fallen.hero + fallen.rival
  }
}

test "no letter on a horn leaves the frame once the horns have met" {
  hero: Word = each("ACE", "HORN", "TYRANT", "GROUPS")
  rival: Word = each("HIT", "THISTLE", "MAMMOTH", "BOULDER")
  duel = Duel { bout: fight(stones_of(hero), rival), rival_index: 2 }
  var seconds = run_up
  while seconds < schedule.duration(duel.bout) {
    shown = duel.scene(seconds)
    for actor in shown.actors {
      for index in 0..actor.horn.size {
        stone = actor.stone_position(index)
        expect (stone.x - shown.frame.center).abs() + 20.0 < shown.frame.width / 2.0
        expect 20.0 - stone.y < shown.frame.height
      }
    }

    seconds += 0.05
  }
}
