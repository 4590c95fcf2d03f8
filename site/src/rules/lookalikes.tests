fn lookalikes_of(digit: Digit) -> Text {
  var found = ""
  for other in 0..=9 {
    if look_alike(digit, other) { found.add("{other}") }
  }

  found
}

test "each digit has the lookalikes that were chosen for it" {
  expect List.filled_by(10, digit => lookalikes_of(digit))
    == ["689", "7", "7", "589", "9", "36", "058", "12", "0369", "0348"]
}

expect look_alike(8, 3) and look_alike(1, 7) and not look_alike(1, 8)
