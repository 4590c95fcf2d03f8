import ./bib { spell }
import ./notation { entry_of }

// In `keys`, a space moves on and "<" erases. The cursor's slot ends with a bar.
fn after_keys(runners: Int, keys: Str) -> Text {
  var draft = Draft(runners)
  for key in keys.chars {
    match key {
      ' ' => draft.move_to(draft.cursor + 1)
      '<' => draft.erase()
      else => draft.add(entry_of("{key}")[0])
    }
  }

  List
    .filled_by(runners, at => spell(draft.slots[at]) + if at == draft.cursor { "|" } else { "" })
    .join(",")
}

expect after_keys(2, "48? 91") == "48?,91|"
expect after_keys(2, "482<1") == "481|,"
expect after_keys(2, "482 <<") == "48|,"
expect after_keys(2, "<<4   9") == "4,9|"
expect after_keys(1, "123456789?12") == "123456789?|"

test "an empty slot isn't an entry" {
  var draft = Draft(3)
  draft.move_to(1)
  draft.add(:digit(7))
  expect draft.entries() == [entry_of("7")]
}
