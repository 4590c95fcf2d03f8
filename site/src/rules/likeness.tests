fn neighbors_of(digit: Digit, keyboard: Keyboard) -> Text {
  var found = ""
  for other in 0..=9 {
    if keyboard.are_neighbors(digit, other) { found.add("{other}") }
  }

  found
}

test "each key of the number pad has the neighbors that it has on a desk" {
  expect List.filled_by(10, digit => neighbors_of(digit, :number_pad))
    == ["12", "024", "0135", "26", "157", "2468", "359", "48", "579", "68"]
}

test "on the top row, 0 comes after 9 and not before 1" {
  expect List.filled_by(10, digit => neighbors_of(digit, :top_row))
    == ["9", "2", "13", "24", "35", "46", "57", "68", "79", "08"]
}

test "lookalikes go both ways, and no digit is its own" (a: Digit, b: Digit) {
  expect look_alike(a, b) == look_alike(b, a)
  expect not look_alike(a, a)
}

test "each digit has the lookalikes that were chosen for it" {
  expect List.filled_by(10, digit => lookalikes_of(digit))
    == ["689", "7", "7", "589", "9", "36", "058", "12", "0369", "0348"]
}

fn lookalikes_of(digit: Digit) -> Text {
  var found = ""
  for other in 0..=9 {
    if look_alike(digit, other) { found.add("{other}") }
  }

  found
}

expect look_alike(8, 3) and look_alike(1, 7) and not look_alike(1, 8)
