// Marks a round: which entry was meant for which bib, and how they line up.
import json { Json }
import ./bib { Bib, Entry, Symbol, answer_to }
import ./keyboards { Direction, Keyboard, is_one_along }
import ./lineup { Step, is_shifted_hand, line_up }
import ./pairing { Fit, pair_up }

pub type RoundKind = photo | copying
pub RoundKind is Json

// What became of one bib. `entry` is a position in the marks' entries, or none if it was missed.
pub data Verdict { bib: Bib, entry: Int?, steps: List<Step> }

pub fn Verdict.points(self) -> Int { @steps.count(step => step.is_right()) }

pub fn Verdict.is_tagged(self) -> Bool {
  @entry is not none and @steps.all(step => step.is_right())
}

pub type Marks { pub readonly entries: List<Entry>, pub readonly verdicts: List<Verdict> }
  // Each entry is matched to at most one bib.
  claim every later in 0..@verdicts.size {
    every earlier in 0..later {
      @verdicts[later].entry is none or @verdicts[earlier].entry != @verdicts[later].entry
    }
  }
  // Each verdict's steps are of its own bib and its own entry.
  claim every verdict in @verdicts { is_faithful(verdict, @entries) }
  // A bib is tagged if its entry is exactly right, and only then.
  claim every verdict in @verdicts { verdict.is_tagged() == has_exact_entry(verdict, @entries) }

spec fn has_exact_entry(verdict: Verdict, entries: [Entry]) -> Bool {
  verdict.entry is some(at) and entries.get(at) == answer_to(verdict.bib)
}

spec fn is_faithful(verdict: Verdict, entries: [Entry]) -> Bool {
  symbols = verdict.steps.flat_map(step => step.symbols())
  verdict.steps.flat_map(step => step.places()) == verdict.bib
    and if verdict.entry is some(at) { entries.get(at) == symbols } else { symbols.is_empty() }
}

// The bib's entry is as long, has a question mark for any cover, and every other digit is the
// neighboring key in one and the same direction.
pub spec fn is_matched_as_shifted(verdict: Verdict, entries: [Entry], keyboard: Keyboard) -> Bool {
  entry = entry_for(verdict, entries)
  entry.size == verdict.bib.size and any way: Direction {
    every at, place in verdict.bib {
      match (place.answer(), entry[at]) {
        (:digit(shown), :digit(typed)) => is_one_along(keyboard, shown, typed, way)
        (answer, symbol) => answer == symbol
      }
    }
  }
}

// The entries that weren't matched to any bib.
pub fn Marks.strays(self) -> List<Entry> {
  var strays = List<Entry>()
  for at, entry in @entries {
    if not @verdicts.any(verdict => verdict.entry == some(at)) { strays.push(entry) }
  }

  strays
}

pub fn mark(bibs: [Bib], entries: [Entry], kind: RoundKind, keyboard: Keyboard) -> Marks {
  claim result.verdicts.map(verdict => verdict.bib) == bibs
  claim is_permutation(result.entries, entries)

  // A right entry is never lost, whatever is entered with it.
  claim every bib in bibs {
    if entries.has(answer_to(bib)) { tags(result.verdicts, answer_to(bib)) }
  }

  // Nor does it, or a repeat of it, count as a try at another bib.
  claim every verdict in result.verdicts { is_no_repeat(verdict, result.entries, bibs) }

  // No other lineup hides a shifted hand.
  claim every verdict in result.verdicts { shows_any_shift(verdict, result.entries, keyboard) }

  mark_in_order(bibs, in_order(entries), kind, keyboard)
}

spec fn tags(verdicts: [Verdict], answer: Entry) -> Bool {
  any verdict in verdicts { verdict.is_tagged() and answer_to(verdict.bib) == answer }
}

spec fn is_no_repeat(verdict: Verdict, entries: [Entry], bibs: [Bib]) -> Bool {
  at = verdict.entry else return true
  verdict.is_tagged() or every bib in bibs { entries.get(at) != answer_to(bib) }
}

spec fn shows_any_shift(verdict: Verdict, entries: [Entry], keyboard: Keyboard) -> Bool {
  if is_matched_as_shifted(verdict, entries, keyboard) {
    verdict.steps.all(step => step.is_right()) or is_shifted_hand(verdict.steps, keyboard)
  }
}

// Ties between pairings are broken by position, so the entries are first put in an order that
// doesn't depend on how they were typed.
fn in_order(entries: [Entry]) -> List<Entry> {
  claim is_permutation(result, entries)
  claim every at in 1..result.size { ranks(result[at - 1]) <= ranks(result[at]) }

  entries.sorted_by(ranks)
}

fn ranks(entry: Entry) -> List<Int> { entry.map(symbol => symbol.to_digit() else 10) }

fn mark_in_order(
  bibs: [Bib],
  take entries: List<Entry>,
  kind: RoundKind,
  keyboard: Keyboard,
) -> Marks {
  claim result.entries == old entries and result.verdicts.map(verdict => verdict.bib) == bibs
  claim every at in 0..bibs.size {
    if result.entries.has(answer_to(bibs[at])) { tags(result.verdicts, answer_to(bibs[at])) }
  }

  claim every verdict in result.verdicts { is_no_repeat(verdict, result.entries, bibs) }
  claim every verdict in result.verdicts { shows_any_shift(verdict, result.entries, keyboard) }

  fits = bibs.map(bib => entries.map(entry => fit_of(bib, entry, bibs, kind, keyboard)))
  pairing = pair_up(fits)
  verdicts = List.filled_by(bibs.size, at => verdict_on(bibs[at], pairing[at], entries, keyboard))
  Marks { entries, verdicts }
}

fn verdict_on(bib: Bib, entry: Int?, entries: [Entry], keyboard: Keyboard) -> Verdict {
  claim result.bib == bib and result.entry == entry and is_faithful(result, entries)
  claim result.is_tagged() == has_exact_entry(result, entries)
  claim shows_any_shift(result, entries, keyboard)

  steps = line_up(bib, if entry is some(at) { entries[at] } else { [] }, keyboard)
  Verdict { bib, entry, steps }
}

// Pairs with one slip come first, then shifted hands, then more pairs, and then cheaper lineups. So
// each of these is more than a whole crowd's worth of the next.
const worth_with_one_slip = 100_000
const worth_with_shifted_hand = 10_000
const worth_with_more_slips = 1000

fn fit_of(bib: Bib, entry: Entry, crowd: [Bib], kind: RoundKind, keyboard: Keyboard) -> Fit {
  claim (result == :exact) == (entry == answer_to(bib))
  claim if result is :close(_) {
    every other in crowd { entry != answer_to(other) }
  }

  if entry == answer_to(bib) { return :exact }

  // A bib that's entered twice doesn't count as a try at another one.
  if crowd.any(other => entry == answer_to(other)) { return :unlike }

  steps = line_up(bib, entry, keyboard)
  is_shifted = is_shifted_hand(steps, keyboard)

  // When the numbers are in plain view, even a wild entry was meant for one of them.
  if kind == :photo and not is_shifted and not is_recognizable(steps, keyboard) { return :unlike }
  worth = match steps.count(step => not step.is_right()) {
    1 => worth_with_one_slip
    _ if is_shifted => worth_with_shifted_hand
    else => worth_with_more_slips
  }

  :close(worth - steps.sum(step => step.cost(keyboard)))
}

// Short of a shifted hand, an entry is a try at a bib if it has at least one of its digits, and no
// more against it than for it.
fn is_recognizable(steps: [Step], keyboard: Keyboard) -> Bool {
  weights = steps.map(step => evidence(step, steps, keyboard))
  weights.any(weight => weight > 0) and weights.sum() >= 0
}

fn evidence(step: Step, lineup: [Step], keyboard: Keyboard) -> Int {
  if step.has_traded_places(lineup) { return 2 }
  match step {
    :typed(place, symbol) => match (place.answer(), symbol) {
      (:digit(shown), :digit(typed)) if shown == typed => 2
      (:digit(_), :digit(_)) => if step.is_near_miss(keyboard) { -1 } else { -2 }
      else => 0
    }
    :swapped(first, second) => 2 * [first, second].count(place => place != :covered)
    :dropped(place) => if place == :covered { 0 } else { -1 }
    :extra(_) => -2
  }
}

// Bibs may be entered in any order.
pub proof fn order_makes_no_difference(
  bibs: [Bib],
  one: [Entry],
  other: [Entry],
  kind: RoundKind,
  keyboard: Keyboard,
) {
  require is_permutation(one, other)
  claim if mark(bibs, one, kind, keyboard) returns marks {
    if mark(bibs, other, kind, keyboard) returns other_marks { marks == other_marks }
  }

  has_one_order(one, other)
}

proof fn has_one_order(one: [Entry], other: [Entry]) {
  require is_permutation(one, other)
  claim in_order(one) == in_order(other)

  prove every a: Entry {
    every b: Entry {
      if ranks(a) == ranks(b) { a == b }
    }
  }

  permutation_sorted(in_order(one), in_order(other), (a, b) => ranks(a) < ranks(b))
}

// A place earns its point only if its answer was typed, and a key earns one only if it's the answer
// to some place. An exact entry earns them all, and no other of its length does.
pub proof fn only_right_answers_earn(marks: Marks, verdict: Verdict) {
  require marks.verdicts.has(verdict)

  spec entry = entry_for(verdict, marks.entries)
  spec answer = answer_to(verdict.bib)
  claim verdict.points() <= verdict.bib.count(place => entry.has(place.answer()))
  claim verdict.points() <= entry.count(symbol => answer.has(symbol))
  claim if entry.size == answer.size { (verdict.points() == answer.size) == (entry == answer) }

  prove is_faithful(verdict, marks.entries)
  prove verdict.steps.flat_map(step => step.symbols()) == entry
  prove verdict.steps.flat_map(step => step.places()) == verdict.bib
  prove entry.count(key => not entry.has(key)) == 0
  prove verdict.bib.count(place => not answer.has(place.answer())) == 0
  each_point_takes_a_place_and_a_key(verdict.steps, entry)
  each_point_takes_a_place_and_a_key(verdict.steps, answer)
  full_points_leave_only_extras(verdict.steps)
}

// However the symbols are split in two, the bib limits the points for one part, and the entry those
// for the other.
proof fn each_point_takes_a_place_and_a_key(steps: [Step], part: [Symbol]) {
  spec points = steps.count(step => step.is_right())
  spec places = steps.flat_map(step => step.places())
  spec symbols = steps.flat_map(step => step.symbols())
  claim points
    <= places.count(place => part.has(place.answer())) + symbols.count(key => not part.has(key))
  claim points
    <= places.count(place => not part.has(place.answer())) + symbols.count(key => part.has(key))

  if steps.size > 0 {
    each_point_takes_a_place_and_a_key(steps[..steps.size - 1], part)
  }
}

proof fn full_points_leave_only_extras(steps: [Step]) {
  spec points = steps.count(step => step.is_right())
  spec places = steps.flat_map(step => step.places()).size
  spec symbols = steps.flat_map(step => step.symbols()).size
  claim points <= places and points <= symbols
  claim (points == places and points == symbols) == steps.all(step => step.is_right())

  if steps.size > 0 { full_points_leave_only_extras(steps[..steps.size - 1]) }
}

spec fn entry_for(verdict: Verdict, entries: [Entry]) -> [Symbol] {
  if verdict.entry is some(at) and 0 <= at < entries.size { entries[at] } else { [] }
}

// A bib's covers earn no more points than its own entry has question marks, whatever the other
// entries have. A digit in a cover's place always loses the tag.
pub proof fn guesses_earn_nothing(marks: Marks, verdict: Verdict) {
  require marks.verdicts.has(verdict)

  spec entry = entry_for(verdict, marks.entries)
  spec visible_digits = verdict.bib.count(place => place != :covered)
  claim verdict.points() <= visible_digits + entry.count(symbol => symbol == :question_mark)
  claim every at, place in verdict.bib {
    if place == :covered and entry.get(at) != :question_mark { not verdict.is_tagged() }
  }

  prove is_faithful(verdict, marks.entries)
  prove verdict.steps.flat_map(step => step.symbols()) == entry
  prove verdict.steps.flat_map(step => step.places()) == verdict.bib
  each_point_takes_a_place_and_a_key(verdict.steps, [:question_mark])
}
