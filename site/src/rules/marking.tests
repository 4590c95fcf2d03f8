import ./bib { spell }
import ./notation { bibs_of, entries_of }

// Writes the entry that each bib got and its points, and then any strays.
pub fn marked(shown: Str, typed: Str, kind: RoundKind = :photo) -> Text {
  marks = mark(bibs_of(shown), entries_of(typed), kind, :top_row)
  matches = marks.verdicts.map(verdict => {
    at = verdict.entry else return "missed"
    "{spell(marks.entries[at])}:{verdict.points()}"
  })

  (matches + marks.strays().map(entry => "stray {spell(entry)}")).join(" ")
}

test "bibs may be entered in any order" {
  expect marked("482 917 305", "305 482 917") == "482:3 917:3 305:3"
  expect marked("482 917 305", "35 432 971") == "432:2 971:1 35:2"
}

test "a tie is settled in the same way whichever entry came first" {
  expect marked("482", "452 412") == marked("482", "412 452")
}

test "one entry can't tag two bibs" {
  expect marked("4821 4829", "4821") == "4821:4 missed"
  expect marked("4821 4829", "4821 4821") == "4821:4 missed stray 4821"
  expect marked("4821 4829", "4828") == "missed 4828:3"
}

test "an exact entry isn't taken from its bib to help another" {
  expect marked("1234 1235", "1234 7734") == "1234:4 missed stray 7734"
}

test "an entry with one slip isn't taken from its bib to make room for a worse one" {
  expect marked("2438 5793", "2938 2464") == "2938:3 missed stray 2464"
}

test "one wrong key loses the tag and just that point, however the digit was shown" {
  (shown, typed) =
    each(("4821", "4321"), ("4821", "4721"), ("4821", "4?21"), ("4~821", "4321"), ("4~821", "4?21"))
  verdict =
    mark(bibs_of(shown), entries_of(typed), each(RoundKind.photo, :copying), :top_row).verdicts[0]
  expect verdict.points() == 3 and not verdict.is_tagged()
}

test "an extra key loses the tag, though every digit earns its point" {
  verdict =
    mark(bibs_of("4821"), entries_of(each("48221", "48?21", "48210")), :photo, :top_row).verdicts[0]
  expect verdict.points() == 4 and not verdict.is_tagged()
}

test "a question mark earns the covered digit's point, and no guess does" {
  expect marked("4?21", "4?21") == "4?21:4"
  for guess in 0..=9 { expect marked("4?21", "4{guess}21") == "4{guess}21:3" }
}

test "a question mark for one bib's cover doesn't pay for a guess at another's" {
  for guess in 0..=9 {
    expect marked("4?21 ?305", "?305 4{guess}21") == "4{guess}21:3 ?305:4"
  }
}

test "a question mark in the wrong place doesn't pay for a guess either" {
  expect marked("4?21", "482?") == "482?:2"
}

test "in a copying round, a hand that's one key along still gets its number" {
  expect marked("1357 2020", "2020 2468", :copying) == "2468:0 2020:4"
}

expect marked("482 917", "") == "missed missed"
