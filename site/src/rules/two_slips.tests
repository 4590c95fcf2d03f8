// No claim says that an inexact entry is matched at all. These spoil two digits of a dealt bib, and
// see what she's told.
import random
import ./bib { Bib, Digit, Entry, Place, answer_to }
import ./dealing { deal_photo }
import ./level { Level }
import ./likeness { Keyboard, look_alike }
import ./marking { Verdict, mark }

fn dealt_bib(seed: u32, level: Level) -> Bib {
  var rng = random.new(seed)
  deal_photo(edit rng, level, [])[0].bib()
}

// The wrong digits that her eyes or her fingers could give for this place.
fn near_misses(place: Place, keyboard: Keyboard) -> List<Digit> {
  shown = place.answer().to_digit() else return []
  var digits = List<Digit>()
  for digit in 0..=9 {
    is_near =
      place is :obscured(_) or look_alike(shown, digit) or keyboard.are_neighbors(shown, digit)
    if is_near and digit != shown { digits.push(digit) }
  }

  digits
}

test "two slips of the eyes or fingers never cost a bib's other digits" (
  seed: u32,
  level: Level,
  keyboard: Keyboard,
) {
  bib = dealt_bib(seed, level)

  // With no digit left that's right, nothing ties the entry to the bib.
  if bib.count(place => place != :covered) == 2 { return }
  var rng = random.new(seed)
  for second in 0..bib.size {
    for first in 0..second {
      var entry = answer_to(bib)
      for at in [first, second] {
        digits = near_misses(bib[at], keyboard)
        if not digits.is_empty() { entry[at] = :digit(digits[rng.below(digits.size)]) }
      }

      expect mark([bib], [entry], :photo, keyboard).verdicts[0].points() >= bib.size - 2
    }
  }
}
