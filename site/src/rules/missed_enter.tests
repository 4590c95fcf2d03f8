import ./bib { spell }
import ./notation { entry_of }

// Commas part the slots.
fn split(slots: Str, bib_length: Int) -> Text {
  split_run_together(slots.split(',').list().map(slot => entry_of(slot)), bib_length)
    .map(spell)
    .join(",")
}

test "an entry of twice the bibs' length is split in the middle, wherever the empty one is" {
  expect split("420286,", 3) == "420,286" and split(",420286", 3) == "420,286"
  expect split(",517,420286,", 3) == "517,420,286,"
  expect split("4821330565,,9731060427,", 5) == "48213,30565,97310,60427"
}

test "a question mark counts toward an entry's length" {
  expect split("48213?56,", 4) == "4821,3?56" and split("??????,", 3) == "???,???"
  expect split("420286,?", 3) == "420286,?"
}

test "an entry of any other length stays as it is, and where it is" {
  slots = each("42028,", ",4202861", "420286517,,", ",420,", ",")
  expect split(slots, 3) == slots
}

test "nothing is split unless each second half has an empty entry" {
  slots =
    each("420420", "420286,286", "420286,517903,", "420286,420286,,1", "111111,222222,333333,")
  expect split(slots, 3) == slots
}
