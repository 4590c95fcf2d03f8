fn neighbors_of(digit: Digit, keyboard: Keyboard) -> Text {
  var found = ""
  for other in 0..=9 {
    if keyboard.are_neighbors(digit, other) { found.add("{other}") }
  }

  found
}

test "each key of the number pad has the neighbors that it has on a desk" {
  expect List.filled_by(10, digit => neighbors_of(digit, :number_pad))
    == ["12", "024", "0135", "26", "157", "2468", "359", "48", "579", "68"]
}

test "on the top row, 0 comes after 9 and not before 1" {
  expect List.filled_by(10, digit => neighbors_of(digit, :top_row))
    == ["9", "2", "13", "24", "35", "46", "57", "68", "79", "08"]
}
