// Weighs an entry against a bib: whether it's like that bib, and how much it's worth to pair them.
import ./bib { Bib, Entry, answer_to }
import ./keyboards { Keyboard }
import ./lineup { Step, is_shifted_hand, line_up }
import ./pairing { Fit }
import ./round_kind { RoundKind }

// Pairs with one slip come first, then shifted hands, then more pairs, and then cheaper lineups. So
// each of these is more than a whole crowd's worth of the next.
const worth_with_one_slip = 100_000
const worth_with_shifted_hand = 10_000
const worth_with_more_slips = 1000

pub fn fit_of(bib: Bib, entry: Entry, crowd: [Bib], kind: RoundKind, keyboard: Keyboard) -> Fit {
  claim (result == :exact) == (entry == answer_to(bib))
  claim if result is :close(_) {
    every other in crowd { entry != answer_to(other) }
  }

  if entry == answer_to(bib) { return :exact }

  // A bib that's entered twice doesn't count as a try at another one.
  if crowd.any(other => entry == answer_to(other)) { return :unlike }

  steps = line_up(bib, entry, keyboard)
  is_shifted = is_shifted_hand(steps, keyboard)

  // When the numbers are in plain view, even a wild entry was meant for one of them.
  if kind == :photo and not is_shifted and not is_like(steps, keyboard) { return :unlike }
  worth = match steps.count(step => not step.is_right()) {
    1 => worth_with_one_slip
    _ if is_shifted => worth_with_shifted_hand
    else => worth_with_more_slips
  }

  :close(worth - steps.sum(step => step.cost(keyboard)))
}

// Short of a shifted hand, an entry is like a bib if it has at least one of its digits, and no
// more against it than for it.
fn is_like(steps: [Step], keyboard: Keyboard) -> Bool {
  weights = steps.map(step => evidence(step, steps, keyboard))
  weights.any(weight => weight > 0) and weights.sum() >= 0
}

fn evidence(step: Step, lineup: [Step], keyboard: Keyboard) -> Int {
  if step.has_traded_places(lineup) { return 2 }
  match step {
    :typed(place, symbol) => match (place.answer(), symbol) {
      (:digit(shown), :digit(typed)) if shown == typed => 2
      (:digit(_), :digit(_)) => if step.is_near_miss(keyboard) { -1 } else { -2 }
      else => 0
    }
    :swapped(first, second) => 2 * [first, second].count(place => place != :covered)
    :dropped(place) => if place == :covered { 0 } else { -1 }
    :extra(_) => -2
  }
}
