import ../helpers { fingerprint }

// An edit to any of these could move a herd on a date that no other test tries. So change the edit,
// and not this test. A new word goes in added_words.txt.
test "the search draws on what it always has" {
  expect fingerprint(words.original.join(" ")) == "a08b2021809a93f8"
  expect fingerprint(rival_words.join(" ")) == "1a5f243c7bca7938"
  expect most_draws == 250
}
