import ./marking { mark }
import ./notation { bibs_of, entries_of, round_of }

const on_top_row = Setting { kind: :photo, keyboard: :top_row }
const on_pad = Setting { kind: :photo, keyboard: :number_pad }

fn slips(shown: Str, typed: Str, setting: Setting = on_top_row) -> Text {
  mark(bibs_of(shown), entries_of(typed), setting.kind, setting.keyboard).verdicts
    .flat_map(verdict => diagnose(verdict, setting))
    .map(slip => "{slip.pattern.name}:{slip.cause.name}")
    .join(" ")
}

expect slips("4821", "4821") == ""
expect slips("4821", "4321") == "lookalike:eyes"
expect slips("4821", "4721") == "neighbor:fingers"
expect slips("4821", "4521") == "unrelated:memory"
expect slips("4821", "4281") == "swap:memory"
expect slips("4821", "421") == "left_out:memory"
expect slips("4821", "4?21") == "left_out:memory"
expect slips("48", "") == "missed_bib:memory missed_bib:memory"

test "which keys are neighbors depends on the keyboard" {
  expect slips("4821", "4521", on_pad) == "neighbor:fingers"
  expect slips("4821", "5821", on_pad) == "neighbor:fingers"
  expect slips("4821", "3821", on_pad) == "unrelated:memory"
}

test "a creased or partly covered digit that's lost was misseen" {
  for typed in ["4121", "4?21", "421"] { expect slips("4~821", typed) == "hard_to_read:eyes" }
}

test "a covered digit that's guessed or skipped isn't blamed on eyes, memory or fingers" {
  for typed in ["4821", "421"] { expect slips("4?21", typed) == "unmarked_cover:cover" }
}

test "an extra digit is the fingers' if its key is at or beside one that was typed next to it" {
  for typed in ["48821", "47821", "48321", "48211"] {
    expect slips("4821", typed) == "brushed_key:fingers"
  }

  expect slips("4821", "46821") == "added:memory"
}

test "copying settles a slip that could have either of two causes" {
  hits_neighbors = Setting { ..on_top_row, habits: Habits { hits_neighbors: true } }
  swaps_keys = Setting { ..on_top_row, habits: Habits { swaps_keys: true } }
  expect slips("4821", "4912") == "misread_or_neighbor:eyes swap:memory"
  expect slips("4821", "4912", hits_neighbors) == "misread_or_neighbor:fingers swap:memory"
  expect slips("4821", "4912", swaps_keys) == "misread_or_neighbor:eyes swap:fingers"
  expect slips("4821", "4321", hits_neighbors) == "lookalike:eyes"
  expect slips("4~821", "4721") == "misread_or_neighbor:eyes"
}

test "every slip in copying is the fingers', but a number that's passed over isn't" {
  copying = Setting { kind: :copying, keyboard: :top_row }
  expect slips("4821", "4312", copying) == "lookalike:fingers swap:fingers"
  expect slips("4821 7705", "4821 4821", copying) == ""
}

test "two wrong keys or two half hidden digits don't make a short bib a forgotten one" {
  expect slips("482", "572") == "neighbor:fingers neighbor:fingers"
  expect slips("482", "152", on_pad) == "neighbor:fingers neighbor:fingers"
  expect slips("4~8~2", "415") == "hard_to_read:eyes hard_to_read:eyes"
}

test "where either digit could be the dropped one, a crease or a neighboring key settles it" {
  for shown in ["4~41", "~441"] { expect slips(shown, "41") == "hard_to_read:eyes" }
  expect slips("4261", "431") == "neighbor:fingers left_out:memory"
  expect slips("4621", "431") == "left_out:memory neighbor:fingers"
}

fn causes(shown: Str, typed: Str) -> List<Cause> {
  round_of(shown, typed).slips.map(slip => slip.cause)
}

test "two digits that trade places across a third are a slip of memory" {
  expect causes("4157", "5147") == [:memory, :memory]
  expect causes("3185", "8135") == [:memory, :memory]
  expect causes("482", "284") == [:memory, :memory]
}
