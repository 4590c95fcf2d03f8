// Marks a round: which entry was meant for which bib, and how they line up.
import ./bib { Bib, Entry, Symbol, answer_to }
import ./keyboards { Direction, Keyboard, is_one_along }
import ./likeness { fit_of }
import ./lineup { Step, is_shifted_hand, line_up }
import ./pairing { pair_up }
import ./round_kind { RoundKind }

part marking_proofs

// What became of one bib. `entry` is a position in the marks' entries, or none if it was missed.
pub data Verdict { bib: Bib, entry: Int?, steps: List<Step> }

pub fn Verdict.points(self) -> Int { @steps.count(step => step.is_right()) }

pub fn Verdict.is_tagged(self) -> Bool {
  @entry is not none and @steps.all(step => step.is_right())
}

pub type Marks { pub readonly entries: List<Entry>, pub readonly verdicts: List<Verdict> }
  // Each entry is matched to at most one bib.
  claim every later in 0..@verdicts.size {
    every earlier in 0..later {
      @verdicts[later].entry is none or @verdicts[earlier].entry != @verdicts[later].entry
    }
  }
  // Each verdict's steps are of its own bib and its own entry.
  claim every verdict in @verdicts { is_faithful(verdict, @entries) }
  // A bib is tagged if its entry is exactly right, and only then.
  claim every verdict in @verdicts { verdict.is_tagged() == has_exact_entry(verdict, @entries) }

spec fn has_exact_entry(verdict: Verdict, entries: [Entry]) -> Bool {
  verdict.entry is some(at) and entries.get(at) == answer_to(verdict.bib)
}

spec fn is_faithful(verdict: Verdict, entries: [Entry]) -> Bool {
  symbols = verdict.steps.flat_map(step => step.symbols())
  verdict.steps.flat_map(step => step.places()) == verdict.bib
    and if verdict.entry is some(at) { entries.get(at) == symbols } else { symbols.is_empty() }
}

spec fn entry_for(verdict: Verdict, entries: [Entry]) -> [Symbol] {
  if verdict.entry is some(at) and 0 <= at < entries.size { entries[at] } else { [] }
}

// The bib's entry is as long, has a question mark for any cover, and every other digit is the
// neighboring key in one and the same direction.
pub spec fn is_matched_as_shifted(verdict: Verdict, entries: [Entry], keyboard: Keyboard) -> Bool {
  entry = entry_for(verdict, entries)
  entry.size == verdict.bib.size and any way: Direction {
    every at, place in verdict.bib {
      match (place.answer(), entry[at]) {
        (:digit(shown), :digit(typed)) => is_one_along(keyboard, shown, typed, way)
        (answer, symbol) => answer == symbol
      }
    }
  }
}

// The entries that weren't matched to any bib.
pub fn Marks.strays(self) -> List<Entry> {
  var strays = List<Entry>()
  for at, entry in @entries {
    if not @verdicts.any(verdict => verdict.entry == some(at)) { strays.push(entry) }
  }

  strays
}

pub fn mark(bibs: [Bib], entries: [Entry], kind: RoundKind, keyboard: Keyboard) -> Marks {
  claim result.verdicts.map(verdict => verdict.bib) == bibs
  claim is_permutation(result.entries, entries)

  // A right entry is never lost, whatever is entered with it.
  claim every bib in bibs {
    if entries.has(answer_to(bib)) { tags(result.verdicts, answer_to(bib)) }
  }

  // Nor does it, or a repeat of it, count as a try at another bib.
  claim every verdict in result.verdicts { is_no_repeat(verdict, result.entries, bibs) }

  // No other lineup hides a shifted hand.
  claim every verdict in result.verdicts { shows_any_shift(verdict, result.entries, keyboard) }

  mark_in_order(bibs, in_order(entries), kind, keyboard)
}

spec fn tags(verdicts: [Verdict], answer: Entry) -> Bool {
  any verdict in verdicts { verdict.is_tagged() and answer_to(verdict.bib) == answer }
}

spec fn is_no_repeat(verdict: Verdict, entries: [Entry], bibs: [Bib]) -> Bool {
  at = verdict.entry else return true
  verdict.is_tagged() or every bib in bibs { entries.get(at) != answer_to(bib) }
}

spec fn shows_any_shift(verdict: Verdict, entries: [Entry], keyboard: Keyboard) -> Bool {
  if is_matched_as_shifted(verdict, entries, keyboard) {
    verdict.steps.all(step => step.is_right()) or is_shifted_hand(verdict.steps, keyboard)
  }
}

// Ties between pairings are broken by position, so the entries are first put in an order that
// doesn't depend on how they were typed.
fn in_order(entries: [Entry]) -> List<Entry> {
  claim is_permutation(result, entries)
  claim every at in 1..result.size { ranks(result[at - 1]) <= ranks(result[at]) }

  entries.sorted_by(ranks)
}

fn ranks(entry: Entry) -> List<Int> { entry.map(symbol => symbol.to_digit() else 10) }

fn mark_in_order(
  bibs: [Bib],
  take entries: List<Entry>,
  kind: RoundKind,
  keyboard: Keyboard,
) -> Marks {
  claim result.entries == old entries and result.verdicts.map(verdict => verdict.bib) == bibs
  claim every at in 0..bibs.size {
    if result.entries.has(answer_to(bibs[at])) { tags(result.verdicts, answer_to(bibs[at])) }
  }

  claim every verdict in result.verdicts { is_no_repeat(verdict, result.entries, bibs) }
  claim every verdict in result.verdicts { shows_any_shift(verdict, result.entries, keyboard) }

  fits = bibs.map(bib => entries.map(entry => fit_of(bib, entry, bibs, kind, keyboard)))
  pairing = pair_up(fits)
  verdicts = List.filled_by(bibs.size, at => verdict_on(bibs[at], pairing[at], entries, keyboard))

  // These keep the proof that a right entry is never lost quick.
  prove every at in 0..bibs.size {
    if pairing[at] is some(chosen) {
      verdicts[at].is_tagged() == (entries[chosen] == answer_to(bibs[at]))
    }
  }

  prove every at in 0..bibs.size {
    every entry in 0..entries.size {
      if entries[entry] == answer_to(bibs[at]) {
        fits[at][entry] == :exact and tags(verdicts, answer_to(bibs[at]))
      }
    }
  }

  Marks { entries, verdicts }
}

fn verdict_on(bib: Bib, entry: Int?, entries: [Entry], keyboard: Keyboard) -> Verdict {
  claim result.bib == bib and result.entry == entry and is_faithful(result, entries)
  claim result.is_tagged() == has_exact_entry(result, entries)
  claim shows_any_shift(result, entries, keyboard)

  steps = line_up(bib, if entry is some(at) { entries[at] } else { [] }, keyboard)
  Verdict { bib, entry, steps }
}
