import ./marking { marked }

test "question marks alone earn nothing" {
  expect marked("4?21", "????") == "missed stray ????"
  expect marked("4821", "4???") == "4???:1"
}

test "an entry that shares a digit by chance isn't a try at the bib" {
  expect marked("4821", "4067") == "missed stray 4067"
  expect marked("42018", "1") == "missed stray 1"
  expect marked("42018", "42") == "42:2"
  expect marked("386", "885") == "885:1"
}

// In each pair, the first entry has just as much for it as against it, and the second has less.
test "an entry is a try at a bib if it has no more against it than for it" {
  expect marked("386", "885") == "885:1" and marked("482", "451") == "missed stray 451"
  expect marked("4?21", "4") == "4:1" and marked("4821", "4") == "missed stray 4"
  expect marked("482", "482000") == "482000:3"
    and marked("482", "4820000") == "missed stray 4820000"
  expect marked("4821", "8465") == "8465:0" and marked("4?21", "?465") == "missed stray ?465"
}

test "a question mark counts neither for nor against a try, unless it's an extra key" {
  expect marked("48213", "4????") == "4????:1" and marked("48213", "4") == "missed stray 4"
  expect marked("482", "4????") == "missed stray 4????"
}
