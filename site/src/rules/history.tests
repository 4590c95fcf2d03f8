import ./notation { round_of }

// The first rounds of a history, each of the kind that's due. Copying has no slip, and every photo
// is this one.
pub fn rounds_of(count: Int, photo: Outcome = round_of("482", "482")) -> List<Outcome> {
  copying = round_of("482", "482", :copying)
  List.filled_by(count, at => match kind_of_round(at % shift_length) {
    :photo => photo
    :copying => copying
  })
}

// A test can break what `History.add` requires without being stopped, so this checks it.
pub fn history_of(rounds: [Outcome]) -> History {
  var history = History()
  for round in rounds {
    if round.kind != kind_of_round(history.position()) { panic("a round is out of its place") }
    history.add(copy round)
  }

  history
}

fn after_rounds(count: Int) -> History { history_of(rounds_of(count)) }

// This round is at that position, and is followed by this many clean ones.
fn after_slip(round: Outcome, position: Int, clean: Int) -> History {
  var rounds = rounds_of(position + 1 + clean)
  rounds[position] = round
  history_of(rounds)
}

test "a shift ends after twelve rounds" {
  expect [0, 1, 11, 12, 13].map(count => after_rounds(count).position()) == [0, 1, 11, 0, 1]
  expect after_rounds(13).shifts.map(shift => (shift.number, shift.rounds.size))
    == [(1, 12), (2, 1)]
}

test "the latest twenty shifts are kept, with their own numbers" {
  shifts = after_rounds(21 * 12 + 1).shifts
  expect (shifts.size, shifts[0].number, shifts[19].number) == (20, 3, 22)
}

test "a digit is practiced until it has gone twelve rounds without trouble" {
  misread = round_of("482", "432")
  expect after_slip(misread, 0, 11).digits_to_practice() == [3, 8]
  expect after_slip(misread, 0, 12).digits_to_practice() == []
}

test "a habit of the fingers is remembered for three shifts" {
  swapped = round_of("482", "428", :copying)
  expect after_slip(swapped, 2, 35).habits().swaps_keys
  expect not after_slip(swapped, 2, 36).habits().swaps_keys
}

test "a history reads back as it was saved" {
  history = history_of([round_of("4~821 9?73 3055", "9573 43821 3505")])
  expect json.try_decode<History>(json.encode(history)) == history
}

expect List
    .filled_by(shift_length, at => at + 1)
    .filter(round => kind_of_round(round - 1) == :copying)
  == [3, 9]
