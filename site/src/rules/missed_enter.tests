import ./bib { spell }
import ./dealing { Runner }
import ./marking { mark }
import ./notation { entry_of }
import ./tags { Tag, count_tagged, tag_of }

// Commas part the slots.
fn split(slots: Str, bib_length: Size) -> Text {
  split_missed_enters(slots.split(',').list().map(slot => entry_of(slot)), bib_length)
    .map(spell)
    .join(",")
}

test "an entry of twice the bibs' length is split in the middle, wherever the empty one is" {
  expect split("420286,", 3) == "420,286" and split(",420286", 3) == "420,286"
  expect split(",517,420286,", 3) == "517,420,286,"
  expect split("4821330565,,9731060427,", 5) == "48213,30565,97310,60427"
}

test "a question mark counts toward an entry's length" {
  expect split("48213?56,", 4) == "4821,3?56" and split("??????,", 3) == "???,???"
  expect split("420286,?", 3) == "420286,?"
}

test "an entry of any other length stays as it is, and where it is" {
  slots = each("42028,", ",4202861", "420286517,,", ",420,", ",")
  expect split(slots, 3) == slots
}

test "nothing is split unless each second half has an empty entry" {
  slots =
    each("420420", "420286,286", "420286,517903,", "420286,420286,,1", "111111,222222,333333,")
  expect split(slots, 3) == slots
}

test "a half needs a question mark for a cover, in the drill and in a batch" {
  runners = [Runner { number: [4, 8, 2, 1] }, Runner { number: [3, 0, 5, 6], wear: :cover(1) }]
  bibs = runners.map(runner => runner.bib())
  (typed, tagged, points, second_tag) =
    each(("48213?56", 2, 8, Tag.safe), ("48213056", 1, 7, Tag.wrong))
  entries = split_missed_enters([entry_of(typed), []], 4)
  expect entries.map(spell) == [typed[..4], typed[4..]]

  verdicts = mark(bibs, entries, :photo, :top_row).verdicts
  expect verdicts.count(verdict => verdict.is_tagged()) == tagged
  expect verdicts.sum(verdict => verdict.points()) == points
  expect count_tagged(bibs, entries) == tagged
  expect entries.map(entry => tag_of(entry, bibs)) == [:safe, second_tag]
}
