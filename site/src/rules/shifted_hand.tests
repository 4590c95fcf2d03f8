// A hand that's one key along gets every digit wrong, though she saw and remembered them all.
import random { Rng }
import ./bib { Bib, Entry, Symbol, answer_to, spell }
import ./dealing { deal_copying, deal_photo }
import ./diagnosis { Habits, Setting }
import ./keyboards { Keyboard }
import ./level { Level }
import ./lineup { line_up }
import ./marking { mark }
import ./notation { bibs_of, entries_of, entry_of, round_of }
import ./outcome { Outcome, habits_in, weak_digits }
import ./wording { columns, remarks }

// Writes the entry that each bib got, and the cause of each step, or "right".
fn judged(shown: Str, typed: Str, keyboard: Keyboard = :top_row) -> List<Text> {
  marks = mark(bibs_of(shown), entries_of(typed), :photo, keyboard)
  marks.verdicts.map(verdict => {
    at = verdict.entry else return "missed"
    steps = columns(verdict, Setting { kind: :photo, keyboard })
    "{spell(marks.entries[at])}: {steps.map(step => step.cause?.name else "right").join(" ")}"
  })
}

test "a hand can be a row out only on the number pad" {
  expect judged("4?21", "7?54", :number_pad) == ["7?54: fingers right fingers fingers"]
  expect judged("4?21", "7?54") == ["missed"]
}

test "both 1 and 2 are above the pad's 0" {
  expect judged("400", "712", :number_pad) == ["712: fingers fingers fingers"]
  expect judged("712", "400", :number_pad) == ["400: fingers fingers fingers"]
}

test "a shifted hand is lined up place for place, though another lineup would earn points" {
  expect judged("4567", "5678") == ["5678: fingers fingers fingers fingers"]
}

test "a hand that isn't wholly shifted one way is judged slip by slip" {
  for typed in ["573", "59", "5933", "59?"] { expect judged("482", typed) == ["missed"] }
  expect judged("4?2", "593") == ["missed"]
  expect judged("482", "592") == ["592: fingers eyes right"]
  expect judged("480", "591") == ["missed"]
}

test "a shifted hand is matched after exact entries and those with one slip" {
  expect judged("482 594", "593") == ["missed", "593: right right fingers"]
  expect judged("482 594", "593 594") == ["593: fingers fingers fingers", "594: right right right"]
  expect judged("482", "593 483") == ["483: right right fingers"]
}

test "a shifted hand that spells another runner's bib is a repeat of it" {
  expect judged("482 593", "593 593") == ["missed", "593: right right right"]
}

// 593 has two near misses for 603, and 372 has two for 482.
test "a shifted hand is matched before the rest, even if they'd make more pairs" {
  expect judged("603", "593") == ["593: eyes eyes right"]
  expect judged("482", "372") == ["372: fingers fingers right"]
  expect judged("482 603", "593 372") == ["593: fingers fingers fingers", "missed"]
}

test "a shifted hand's digits count as neighboring keys from then on" {
  (copied, shifted) = (round_of("4821 7305", "5821 7305", :copying), round_of("4~82", "593"))
  expect habits_in([copied, round_of("482", "482")]).hits_neighbors
  expect not habits_in([copied, shifted]).hits_neighbors
  expect weak_digits([round_of("4?2", "5?3")]) == [2, 3, 4, 5]
}

test "in copying too, a shifted hand is lined up place for place, and explained once" {
  setting = Setting { kind: :copying, keyboard: :top_row }
  marks = mark(bibs_of("45678 13572"), entries_of("56789 24683"), :copying, :top_row)
  expect marks.verdicts.map(verdict => (verdict.points(), remarks(verdict, setting).size))
    == [(0, 1), (0, 1)]
}

test "two numbers that are copied one key along aren't crossed over, and give no habit of swapping" {
  round = round_of("82431 44224", "93542 55335", :copying)
  expect round.slips.map(slip => slip.pattern) == List.filled(10, :neighbor)
  expect habits_in([round]) == Habits { hits_neighbors: true }
}

test "three shifted numbers are each marked against their own, in any order" (seed: u32) {
  var rng = random.new(seed), entries = entries_of("87425 42780 99037 92986")
  rng.shuffle(edit entries)
  setting = Setting { kind: :copying, keyboard: :top_row }
  marks = mark(bibs_of("76314 31679 99037 81875"), entries, :copying, :top_row)
  expect marks.verdicts.map(verdict => columns(verdict, setting).map(step => step.typed).join(" "))
    == ["8 7 4 2 5", "4 2 7 8 0", "9 9 0 3 7", "9 2 9 8 6"]
  expect marks.verdicts
      .flat_map(verdict => remarks(verdict, setting))
      .map(remark => remark.sentence)
    == List.filled(3, "Your hand was one key along.")

  round = Outcome(marks, setting, Level {})
  expect round.tagged == 1 and round.slips.map(slip => slip.pattern) == List.filled(15, :neighbor)
}

// Each has the keys that are hit for 0 to 9, with a dash where the hand runs off the digits.
table shifts_on(keyboard: Keyboard) -> Str {
  :top_row    => "-234567890 9-12345678"
  :number_pad => "-23-56-89- --12-45-78 1456789--- 2456789--- -00-123456"
}

fn shifted_entries(bib: Bib, keyboard: Keyboard) -> List<Entry> {
  shifts_on(keyboard).words().list().filter_map(hits => {
    keys =
      answer_to(bib).map(key => if key is :digit(digit) { hits[digit..digit + 1] } else { "?" })
    if keys.has("-") { none } else { entry_of(keys.join("")) }
  })
}

// A digit to practice makes lookalikes, and runs that line up in other ways, common.
fn dealt_bibs(edit rng: Rng, level: Level) -> List<Bib> {
  deal_photo(edit rng, level, [4, 5, 6, 8]).map(runner => runner.bib())
}

test "a shifted hand is found in its own bib, and each of its digits is a wrong key" (
  seed: u32,
  level: Level,
  keyboard: Keyboard,
  habits: Habits,
) {
  var rng = random.new(seed)
  bibs = dealt_bibs(edit rng, level)
  setting = Setting { kind: :photo, keyboard, habits }
  for runner, bib in bibs {
    for entry in shifted_entries(bib, keyboard) {
      var entries = bibs.map(other => answer_to(other))

      // A slip that spells another runner's bib is a repeat of it, which has its own rule.
      if entries.has(entry) { continue }
      entries[runner] = entry

      marks = mark(bibs, entries, :photo, keyboard)
      round = Outcome(marks, setting, level)
      digits = bib.count(place => place != :covered)
      expect round.slips.map(slip => slip.cause) == List.filled(digits, :fingers)
      expect round.points == round.possible - digits
      expect remarks(marks.verdicts[runner], setting).size == 1
    }
  }
}

test "a shifted hand gives way only to a match that's as good, whatever is entered with it" (
  seed: u32,
  level: Level,
  keyboard: Keyboard,
) {
  var rng = random.new(seed)
  bibs = dealt_bibs(edit rng, level)

  // The other slots have rough tries at the same bib, which compete for it.
  for bib in bibs {
    others = List.filled_by(bibs.size - 1, _ => {
      answer_to(bib).map(key => if rng.chance(0.5) { key } else { Symbol.digit(rng.below(10)) })
    })

    for entry in shifted_entries(bib, keyboard) {
      expect mark(bibs, copy others + [entry], :photo, keyboard).verdicts.any(verdict => {
        typed = verdict.steps.flat_map(step => step.symbols())
        is_as_good = verdict.steps.count(step => not step.is_right()) <= 1
          or shifted_entries(verdict.bib, keyboard).has(typed)
        (typed == entry or verdict.bib == bib) and is_as_good
      })
    }
  }
}

// Such an entry could as well have been meant for the other number.
fn is_close_to(entry: Entry, other: Bib, keyboard: Keyboard) -> Bool {
  line_up(other, entry, keyboard).count(step => not step.is_right()) <= 1
    or shifted_entries(other, keyboard).has(entry)
}

test "however many numbers are copied one key along, they're judged just as in a photo" (
  seed: u32,
  keyboard: Keyboard,
) {
  var rng = random.new(seed)
  bibs = deal_copying(edit rng, [4, 5, 6, 8]).map(runner => runner.bib())
  entries = bibs.map(bib => {
    choices = shifted_entries(bib, keyboard)
      .filter(entry => bibs.all(other => other == bib or not is_close_to(entry, other, keyboard)))
    (choices + [answer_to(bib)])[rng.below(choices.size + 1)]
  })

  marks = mark(bibs, entries, :copying, keyboard)
  expect marks.verdicts.map(verdict => verdict.steps.flat_map(step => step.symbols())) == entries
  expect marks == mark(bibs, entries, :photo, keyboard)

  (copying, photo) = (Setting { kind: :copying, keyboard }, Setting { kind: :photo, keyboard })
  expect Outcome(marks, copying, Level {}).slips == Outcome(marks, photo, Level {}).slips
  expect marks.verdicts.all(verdict => remarks(verdict, copying) == remarks(verdict, photo))
}
