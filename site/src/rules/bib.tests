import ./notation { bib_of }

test "a covered digit is answered with a question mark, and an obscured one with itself" {
  expect spell(answer_to(bib_of("4~8?0"))) == "48?0"
}
