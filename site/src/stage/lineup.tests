import ../rules/herd { Herd }

fn lineup_after(outcomes: List<Outcome>) -> Lineup {
  Lineup { horn: stones_of("HORN"), limit: 6, rivals: ["RAM", "STOMP", "THUNDER"], outcomes }
}

test "each animal carries its own word, and only the beaten ones lie down" {
  actors = lineup_after([:lost, :won, :tied]).scene(3.0, 0.0).actors
  expect actors.map(actor => draft.spelled_by(actor.horn) else "NONE")
    == ["HORN", "RAM", "STOMP", "THUNDER"]
  expect actors.map(actor => actor.mood) == [:calm, :fierce, :dazed, :fierce]
}

test "the hero celebrates only when all three are beaten" {
  expect lineup_after([]).scene(3.0, 0.0).actors[0].mood == :calm
  expect lineup_after([:won, :tied, :won]).scene(3.0, 0.0).debris.stones.is_empty()
  victory = lineup_after([:won, :won, :won]).scene(3.0, 0.0)
  expect victory.actors[0].mood == :happy and not victory.debris.stones.is_empty()
}

test "every letter is in the frame, on a phone and on a wide screen" {
  shown = lineup_after([]).scene(each(1.2, 2.0, 5.0), 0.0)
  for actor in shown.actors {
    tip = actor.stone_position(0)
    expect (tip.x - shown.frame.center).abs() + 20.0 < shown.frame.width / 2.0
    expect 20.0 - tip.y < shown.frame.height
  }
}

test "the longest horns don't cross, even on a phone" {
  crowded = Lineup {
    horn: stones_of("GLOOMY"),
    limit: 6,
    rivals: ["TYPHOON", "WHIRLER", "INFERNO"],
    outcomes: List.filled(3, each(Outcome.won, Outcome.lost)),
  }

  actors = crowded.scene(each(1.2, 1.8, 2.4, 5.0), 0.0).actors
  expect actors[0].stone_position(0).x + 40.0 < actors[1].stone_position(0).x
}

test "the onlookers are the other two rivals, and don't give away a bout that's still to come" {
  rivals = Herd.of(["HIT", "LIFT", "THE"], 3, ["COD", "COG", "CUB", "CUP", "DOG"])
  charge = rivals?.charge("CUB") else panic("CUB is listed")
  expect onlookers(charge.bouts, 1, 0.0).map(actor => (actor.coat, actor.mood))
    == [(:rust, :dazed), (:plum, :fierce)]
}
