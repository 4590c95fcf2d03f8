import ./bib { spell }
import ./notation { entry_of }

// In `keys`, a space moves on and "<" erases. The cursor's slot ends with a bar.
fn after_keys(runners: Int, keys: Str) -> Text {
  var draft = Draft(runners)
  for key in keys.chars {
    match key {
      ' ' => draft.move_to(draft.cursor + 1)
      '<' => draft.erase()
      else => draft.add(entry_of("{key}")[0], 0s)
    }
  }

  List
    .filled_by(runners, at => spell(draft.slots[at]) + if at == draft.cursor { "|" } else { "" })
    .join(",")
}

expect after_keys(2, "48? 91") == "48?,91|"
expect after_keys(2, "482<1") == "481|,"
expect after_keys(2, "482 <<") == "48|,"
expect after_keys(2, "<<4   9") == "4,9|"
expect after_keys(1, "123456789?12") == "123456789?|"

test "an empty slot isn't an entry" {
  var draft = Draft(3)
  draft.move_to(1)
  draft.add(:digit(7), 0s)
  expect draft.entries() == [entry_of("7")]
}

test "the usual gap leaves out the time between entries, and isn't moved by a pause" {
  var draft = Draft(2)
  expect draft.usual_key_gap() is none
  for now in [0ms, 200ms, 500ms] { draft.add(:digit(1), now) }
  draft.move_to(1)
  for now in [5s, 60s] { draft.add(:digit(1), now) }
  expect draft.usual_key_gap() == 300ms
}

test "the time that a correction takes isn't a gap between keys" {
  var draft = Draft(1)
  draft.add(:digit(1), 0s)
  draft.erase()
  draft.add(:digit(2), 5s)
  expect draft.usual_key_gap() is none
}
