import ./notation { round_of }

test "a round's figures count bibs, points and what was keyed" {
  round = round_of("4821 9?73 3055 6160", "9573 4821 3505")
  expect (round.bibs, round.tagged) == (4, 1)
  expect (round.points, round.possible, round.keyed) == (9, 16, 12)
  expect Cause.all.map(cause => digits_lost([round], cause)) == [0, 6, 0, 1]
}

test "a habit has to show in copying" {
  expect habits_in([]) == Habits {}
  expect habits_in([round_of("4821", "4712")]) == Habits {}
  expect habits_in([round_of("4821", "4721", :copying)]) == Habits { hits_neighbors: true }
  expect habits_in([round_of("4821", "4812", :copying)]) == Habits { swaps_keys: true }
}

test "copying explains a slip only if it's at least half as common there" {
  one_in_eight = round_of("4821 7305", "4812 7305", :copying)
  expect habits_in([one_in_eight, round_of("4821", "4812")]).swaps_keys
  expect not habits_in([one_in_eight, round_of("482", "428")]).swaps_keys
}

test "a neighboring key counts toward the habit even if it's a lookalike too" {
  expect habits_in([round_of("4821", "4921", :copying)]).hits_neighbors
}

test "a bib that she missed gave her no chance to swap its digits" {
  one_in_eight = round_of("4821 7305", "4812 7305", :copying)
  expect not habits_in([one_in_eight, round_of("482 917", "428")]).swaps_keys
}

test "both digits of a misreading or a wrong key are practiced, but not a forgotten one" {
  expect weak_digits([round_of("4821", "4321")]) == [3, 8]
  expect weak_digits([round_of("4821", "5821", :copying)]) == [4, 5]
  expect weak_digits([round_of("4821", "4521"), round_of("4?21", "4321")]) == []
}

test "only the four most troublesome digits are practiced" {
  rounds = ["4827", "4321", "4321", "4921", "5821", "5821"].map(typed => round_of("4821", typed))
  expect weak_digits(rounds) == [3, 4, 5, 8]
}
