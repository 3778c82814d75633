fn read_as(name: Str) -> Text? { Dare.named(name)?.name() }

test read_as {
  "PIZZA-TACO-CURRY"      => "PIZZA-TACO-CURRY"
  "pizza-Taco-curry"      => "PIZZA-TACO-CURRY"
  "CURRY-TACO-PIZZA"      => "CURRY-TACO-PIZZA"
  "XYZ-WAFFLES-OOF"       => "XYZ-WAFFLES-OOF"
  ""                      => none
  "--"                    => none
  "PIZZA-TACO"            => none
  "PIZZA-TACO-CURRY-SOUP" => none
  "PIZZA-TACO-CURRY-"     => none
  "PIZZA--TACO-CURRY"     => none
  "PIZZA-OX-CURRY"        => none
  "PIZZA-TACO-PANCAKES"   => none
  "PIZZA-TAC0-CURRY"      => none
  "PIZZA-TACO-CURRY "     => none
  "PIZZA-TACO-CAFÉ"       => none
  "pızza-taco-curry"      => none
}

test "no rival stands in a friend's herd twice, however it's spelled" {
  expect read_as(each("TACO-TACO-CURRY", "TACO-CURRY-taco", "CURRY-Taco-TACO")) is none
}

// No word beats the first of these, four beat the second, and five beat the third.
test "a friend's herd needs five words that beat it" {
  expect read_as("BARGE-CRUSH-CINDER") is none
  expect read_as("MENACE-TORRENT-SWAMP") is none
  expect read_as("CYCLONE-WALLOP-CLAW") == "CYCLONE-WALLOP-CLAW"
}
