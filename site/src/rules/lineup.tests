import ./bib { spell }
import ./notation { bib_of, entry_of }

// Writes each step as what was shown and what was typed, or just once if it's right.
fn lined_up(shown: Str, typed: Str) -> Text {
  steps = line_up(bib_of(shown), entry_of(typed), :top_row)
  steps
    .map(step => {
      answer = spell(answer_to(step.places()))
      if step.is_right() { answer } else { "{answer}>{spell(step.symbols())}" }
    })
    .join(" ")
}

expect lined_up("4821", "4821") == "4 8 2 1"
expect lined_up("4821", "4321") == "4 8>3 2 1"
expect lined_up("4821", "4281") == "4 82>28 1"
expect lined_up("4821", "421") == "4 8> 2 1"
expect lined_up("4821", "48821") == "4 8 >8 2 1"
expect lined_up("4821", "4??1") == "4 8>? 2>? 1"
expect lined_up("48", "") == "4> 8>"
expect lined_up("4?21", "4?21") == "4 ? 2 1"
expect lined_up("4?21", "4821") == "4 ?>8 2 1"
expect lined_up("4?21", "421") == "4 ?> 2 1"

test "a shifted hand isn't slid along to earn points, but one that's partly shifted is" {
  expect lined_up("4567", "5678") == "4>5 5>6 6>7 7>8"
  expect lined_up("4567", "5671") == "4> 5 6 7 >1"
}

test "a guess isn't slid along to stand for the digit beside it" {
  expect lined_up("1?23", "1293") == "1 ?>2 2>9 3"
}

test "a stray digit is likelier to be a guess at a cover than a wrong key for a plain digit" {
  expect lined_up("48?", "45") == "4 8> ?>5"
}

test "where either digit could be the dropped one, a lookalike explains the other" {
  expect lined_up("4182", "432") == "4 1> 8>3 2"
}

test "a wrong digit is likelier to be for a worn digit than for a clear one" {
  expect lined_up("6~2~1", "41") == "6> 2>4 1"
}

test "digits that trade places aren't taken for a worn digit that's dropped and an extra key" {
  expect lined_up("~77997", "79977") == "7 7>9 9 9>7 7"
}

// Tries every lineup, with no shortcuts.
fn least_cost(places: [Place], symbols: [Symbol]) -> Int {
  var costs = List<Int>()
  if places.size > 0 {
    costs.push((if places[0] is :obscured(_) { 10 } else { 11 }) + least_cost(places[1..], symbols))
  }

  if symbols.size > 0 { costs.push(10 + least_cost(places, symbols[1..])) }
  if places.size > 0 and symbols.size > 0 {
    costs.push(
      Step.typed(places[0], symbols[0]).cost(:top_row) + least_cost(places[1..], symbols[1..])
    )
  }

  if places.size > 1
      and symbols.size > 1
      and places[0].answer() == symbols[1]
      and places[1].answer() == symbols[0] {
    costs.push(10 + least_cost(places[2..], symbols[2..]))
  }

  costs.min() else 0
}

// So few symbols are used that swaps, repeats, lookalikes and neighbors come up often.
type Choice = Int where 0 <= it <= 5

fn text_of(choices: [Choice]) -> Text {
  choices.map(choice => ["3", "8", "1", "?", "~3", "2"][choice]).join("")
}

test "no lineup is cheaper than the one that's found" (shown: List<Choice>, typed: List<Choice>) {
  places = bib_of(text_of(shown.first_items(5)))
  symbols = entry_of(text_of(typed.first_items(6)))
  cheapest = cheapest_lineup(places, symbols, :top_row)
  expect cheapest.sum(step => step.cost(:top_row)) == least_cost(places, symbols)

  // That's the one that she sees, unless her hand was shifted.
  seen = line_up(places, symbols, :top_row)
  expect seen == cheapest or is_shifted_hand(seen, :top_row)
}
