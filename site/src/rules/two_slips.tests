// No claim says that an inexact entry is matched at all. These spoil two digits of a dealt bib, and
// see what she's told.
import random { Rng }
import ./bib { Bib, Digit, Entry, Place, Symbol, answer_to }
import ./dealing { deal_photo }
import ./diagnosis { Cause, Setting, diagnose }
import ./keyboards { Keyboard }
import ./level { Level }
import ./lookalikes { look_alike }
import ./marking { mark }

// It has to show a third digit, since an entry with none right is like no bib.
fn dealt_bib(edit rng: Rng, level: Level) -> Bib? {
  bib = deal_photo(edit rng, level, [])[0].bib()
  if bib.count(place => place != :covered) > 2 { bib } else { none }
}

// A wrong digit that her eyes or her fingers could give for this place, unless it's covered.
fn near_miss(edit rng: Rng, place: Place, keyboard: Keyboard) -> Symbol {
  shown = place.answer().to_digit() else return :question_mark
  var digits = List<Digit>()
  for digit in 0..=9 {
    is_near =
      place is :obscured(_) or look_alike(shown, digit) or keyboard.are_neighbors(shown, digit)
    if is_near and digit != shown { digits.push(digit) }
  }

  :digit(digits[rng.below(digits.size)])
}

test "two slips of the eyes or fingers never cost a bib's other digits" (
  seed: u32,
  level: Level,
  keyboard: Keyboard,
) {
  var rng = random.new(seed)
  bib = dealt_bib(edit rng, level) else return
  for second in 0..bib.size {
    for first in 0..second {
      var entry = answer_to(bib)
      for at in [first, second] { entry[at] = near_miss(edit rng, bib[at], keyboard) }
      expect mark([bib], [entry], :photo, keyboard).verdicts[0].points() >= bib.size - 2
    }
  }
}

fn causes(bib: Bib, entry: Entry, keyboard: Keyboard) -> List<Cause> {
  verdict = mark([bib], [entry], :photo, keyboard).verdicts[0]
  diagnose(verdict, Setting { kind: :photo, keyboard }).map(slip => slip.cause)
}

test "a near miss and a dropped digit are never both put down to her memory" (
  seed: u32,
  level: Level,
  keyboard: Keyboard,
) {
  var rng = random.new(seed)
  bib = dealt_bib(edit rng, level) else return
  for dropped in 0..bib.size {
    for wrong, place in bib {
      var entry = answer_to(bib)
      entry[wrong] = near_miss(edit rng, place, keyboard)
      _ = entry.remove(dropped)
      expect causes(bib, entry, keyboard).count(cause => cause == :memory) <= 1
    }
  }
}
