// A hand that's one key along gets every digit wrong, though she saw and remembered them all.
import ./bib { spell }
import ./diagnosis { Setting }
import ./likeness { Keyboard }
import ./marking { mark }
import ./notation { bibs_of, entries_of }
import ./wording { columns }

// Writes the entry that each bib got, and the cause of each step, or "right".
fn judged(shown: Str, typed: Str, keyboard: Keyboard = :top_row) -> List<Text> {
  marks = mark(bibs_of(shown), entries_of(typed), :photo, keyboard)
  marks.verdicts.map(verdict => {
    at = verdict.entry else return "missed"
    steps = columns(verdict, Setting { kind: :photo, keyboard })
    "{spell(marks.entries[at])}: {steps.map(step => step.cause?.name else "right").join(" ")}"
  })
}

test "a hand can be a row out only on the number pad" {
  expect judged("4?21", "7?54", :number_pad) == ["7?54: fingers right fingers fingers"]
  expect judged("4?21", "7?54") == ["missed"]
}

test "both 1 and 2 are above the pad's 0" {
  expect judged("400", "712", :number_pad) == ["712: fingers fingers fingers"]
  expect judged("712", "400", :number_pad) == ["400: fingers fingers fingers"]
}

test "a shifted hand is lined up place for place, though another lineup would earn points" {
  expect judged("4567", "5678") == ["5678: fingers fingers fingers fingers"]
}

test "a hand that isn't wholly shifted one way is judged slip by slip" {
  for typed in ["573", "59", "5933", "59?"] { expect judged("482", typed) == ["missed"] }
  expect judged("4?2", "593") == ["missed"]
  expect judged("482", "592") == ["592: fingers eyes right"]
  expect judged("480", "591") == ["missed"]
}

test "a shifted hand is matched after exact entries and those with one slip" {
  expect judged("482 594", "593") == ["missed", "593: right right fingers"]
  expect judged("482 594", "593 594") == ["593: fingers fingers fingers", "594: right right right"]
  expect judged("482", "593 483") == ["483: right right fingers"]
}

test "a shifted hand that spells another runner's bib is a repeat of it" {
  expect judged("482 593", "593 593") == ["missed", "593: right right right"]
}

// 593 has two near misses for 603, and 372 has two for 482.
test "a shifted hand is matched before the rest, even if they'd make more pairs" {
  expect judged("603", "593") == ["593: eyes eyes right"]
  expect judged("482", "372") == ["372: fingers fingers right"]
  expect judged("482 603", "593 372") == ["593: fingers fingers fingers", "missed"]
}
