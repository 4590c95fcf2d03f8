import ./diagnosis { Habits }
import ./marking { mark }
import ./notation { bibs_of, entries_of, round_of }

const usual = Setting { kind: :photo, keyboard: :top_row }

fn verdict_of(shown: Str, typed: Str) -> Verdict {
  mark(bibs_of(shown), entries_of(typed), :photo, :top_row).verdicts[0]
}

fn said(shown: Str, typed: Str, setting: Setting = usual) -> Text {
  remarks(verdict_of(shown, typed), setting).map(remark => remark.sentence).join(" ")
}

test "each column has its own slip's cause" {
  laid_out = columns(verdict_of("84?217", "34?122"), usual)
  expect laid_out.map(column => "{column.shown}/{column.typed} {column.cause?.name else "right"}")
    == ["8/3 eyes", "4/4 right", "?/? right", "21/12 memory", "7/2 eyes"]
}

expect said("4821", "4821") == ""
expect said("4821", "") == "No entry came close to this bib."
expect said("4821", "4312") == "8 looks like 3. 21 became 12: the order was swapped."
expect said("482", "284") == "The 4 changed places with the 2. The 2 changed places with the 4."
expect said("4821", "582") == "5 is the key next to 4. The 1 was left out."
expect said("4?21", "4821") == "It needed a question mark. A guess earns nothing, even a lucky one."

test "a slip with two possible causes says what settled it" {
  habitual = Setting { ..usual, habits: Habits { hits_neighbors: true } }
  expect said("4821", "4921")
    == "8 can pass for 9. Their keys touch too, but copying hasn't shown that habit."
  expect said("4821", "4921", habitual) == "9 is next to 8, and you slip like that when copying."
  expect said("4821", "4921", Setting { ..usual, kind: :copying }) == "9 is the key next to 8."
}

expect said("4821", "4521") == "5 is nothing like 8, in shape or on the keys."
expect said("4~821", "421") == "The 8 was creased or partly hidden, but could be read."
expect said("4821", "47821") == "A finger bounced or caught an extra 7."
expect said("4821", "46821") == "There was no 6 there."
expect said("4?21", "421") == "It still needed a question mark."
expect said("4821", "4321", Setting { ..usual, kind: :copying }) == "You typed 3 for 8."

fn reason_after(shown: Str, typed: Str, level: Level = Level {}) -> Text {
  slips = round_of(shown, typed).slips
  reason_for_change(level, level.after(slips), slips)
}

test "the reason for the next photo names what went wrong, and what changes" {
  expect reason_after("4821", "4312")
    == "Your eyes and your memory both slipped, so the next photo has fewer digits to hold and more time for each digit."
  expect reason_after("4821", "")
    == "A whole bib got away, so the next photo has fewer digits to hold and more time for each digit."
  expect reason_after("4821", "4821", Level { has_clean_photo: true })
    == "That was clean, so the next photo has more digits to hold and less time for each digit."
  expect reason_after("4?21", "4821") == "The next photo is just as hard."
}

test "wherever the level has gone, a photo is never the reason for a change that it can't make" (
  before: Level,
  after: Level,
) {
  for typed in ["4321", "421", ""] {
    reason = reason_for_change(before, after, round_of("4821", typed).slips)
    is_harder = after.load() > before.load() or after.glance < before.glance
    if is_harder { expect reason.starts_with("Another tab") }
  }

  for typed in ["4821", "5821"] {
    reason = reason_for_change(before, after, round_of("4821", typed).slips)
    is_easier = after.load() < before.load() or after.glance > before.glance
    if is_easier { expect reason.starts_with("Another tab") }
  }
}
