expect pair_up([]) == []
expect pair_up([[], []]) == [none, none]
expect pair_up([[:unlike, :unlike]]) == [none]

test "an entry that's close to two bibs goes to the closer one alone" {
  expect pair_up([[:close(9)], [:close(5)]]) == [some(0), none]
  expect pair_up([[:close(5)], [:close(9)]]) == [none, some(0)]
}

test "a bib gives up its closest entry if another bib needs it more" {
  expect pair_up([[:close(9), :close(8)], [:close(7), :unlike]]) == [some(1), some(0)]
}

test "two bibs that read the same don't share one entry" {
  expect pair_up([[:exact], [:exact]]).count(entry => entry is not none) == 1
}

type Worth = Int where 0 <= it <= 9

test "no pairing of three bibs is worth more than the one that's found" (worths: [[Worth; 3]; 3]) {
  fits = worths.map(row => row.map(worth => if worth == 0 { Fit.unlike } else { Fit.close(worth) }))
  orders = [(0, 1, 2), (0, 2, 1), (1, 0, 2), (1, 2, 0), (2, 0, 1), (2, 1, 0)]
  most = orders.map(((a, b, c)) => worths[0][a] + worths[1][b] + worths[2][c]).max()
  expect total_worth(pair_up(fits), fits) == most
}
