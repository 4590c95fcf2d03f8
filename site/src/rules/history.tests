import ./notation { round_of }

fn after_rounds(count: Int, take history: History = History()) -> History {
  clean = round_of("482", "482")
  for _ in 0..count { history.add(clean) }
  history
}

test "a shift ends after twelve rounds" {
  expect [0, 1, 11, 12, 13].map(count => after_rounds(count).position()) == [0, 1, 11, 0, 1]
  expect after_rounds(13).shifts.map(shift => (shift.number, shift.rounds.size))
    == [(1, 12), (2, 1)]
}

test "the latest twenty shifts are kept, with their own numbers" {
  shifts = after_rounds(21 * 12 + 1).shifts
  expect (shifts.size, shifts[0].number, shifts[19].number) == (20, 3, 22)
}

test "a digit is practiced until it has gone twelve rounds without trouble" {
  var history = History()
  history.add(round_of("482", "432"))
  expect after_rounds(11, history).digits_to_practice() == [3, 8]
  expect after_rounds(12, history).digits_to_practice() == []
}

test "a habit of the fingers is remembered for three shifts" {
  var history = History()
  history.add(round_of("482", "428", :copying))
  expect after_rounds(35, history).habits().swaps_keys
  expect not after_rounds(36, history).habits().swaps_keys
}

test "a history reads back as it was saved" {
  var history = History()
  history.add(round_of("4~821 9?73 3055", "9573 43821 3505"))
  expect json.try_decode<History>(json.encode(history)) == history
}

expect List
    .filled_by(shift_length, at => at + 1)
    .filter(round => kind_of_round(round - 1) == :copying)
  == [3, 9]
