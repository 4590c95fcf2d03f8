// The cause of a step is proved, but not that the lineup finds the step that she really took. So
// these make every single slip in dealt photos, and see that it's found.
import random
import ./bib { Bib, Entry, Symbol, answer_to }
import ./dealing { deal_photo }
import ./diagnosis { Setting, diagnose }
import ./keyboards { Keyboard }
import ./level { Level }
import ./lineup { Step }
import ./marking { mark }
import ./notation { entry_of }
import ./outcome { Outcome }
import ./summary { Finding, findings }

// Where digits repeat, a clear one that's dropped may be taken for its worn twin, so this leaves
// out the wear.
fn shown_and_typed(step: Step) -> (Entry, Entry) { (answer_to(step.places()), step.symbols()) }

fn slips_at(at: Int, bib: Bib) -> List<Step> {
  keys = entry_of("0123456789?")
  var slips = keys.map(key => Step.extra(key))
  place = bib.get(at) else return slips
  slips.push(:dropped(place))
  for key in keys {
    if key != place.answer() { slips.push(:typed(place, key)) }
  }

  if bib.get(at + 1) is some(next) and next.answer() != place.answer() {
    slips.push(:swapped(place, next))
  }

  slips
}

fn entry_with(slip: Step, at: Int, bib: Bib) -> Entry {
  answer = answer_to(bib)
  answer[..at].list() + slip.symbols() + answer[at + slip.places().size..].list()
}

test "a single slip is found in its own bib, and costs no other" (
  seed: u32,
  level: Level,
  keyboard: Keyboard,
) {
  var rng = random.new(seed)
  bibs = deal_photo(edit rng, level, []).map(runner => runner.bib())
  runner = rng.below(bibs.size)
  at = rng.below(bibs[runner].size + 1)

  for slip in slips_at(at, bibs[runner]) {
    var entries = bibs.map(bib => answer_to(bib))
    entry = entry_with(slip, at, bibs[runner])

    // A slip that spells another runner's bib is a repeat of it, which has its own rule.
    if entries.has(entry) { continue }
    entries[runner] = entry

    for other, verdict in mark(bibs, entries, :photo, keyboard).verdicts {
      found = verdict.steps.filter(step => not step.is_right()).map(shown_and_typed)
      expect found == if other == runner { [shown_and_typed(slip)] } else { [] }
    }
  }
}

test "a single slip isn't made into several, whatever is entered with it" (
  seed: u32,
  level: Level,
  keyboard: Keyboard,
) {
  var rng = random.new(seed)
  bibs = deal_photo(edit rng, level, [3, 8]).map(runner => runner.bib())
  runner = rng.below(bibs.size)
  at = rng.below(bibs[runner].size + 1)

  // The other slots have rough tries at the same bib, which compete for it.
  others = List.filled_by(bibs.size - 1, _ => {
    answer_to(bibs[runner])
      .map(key => if rng.chance(0.5) { key } else { Symbol.digit(rng.below(10)) })
  })

  for slip in slips_at(at, bibs[runner]) {
    entry = entry_with(slip, at, bibs[runner])
    marks = mark(bibs, copy others + [entry], :photo, keyboard)

    // The bib and the entry may be parted, but only for a match that's as good.
    expect marks.verdicts.any(verdict => {
      has_entry = verdict.steps.flat_map(step => step.symbols()) == entry
      (has_entry or verdict.bib == bibs[runner])
        and verdict.steps.count(step => not step.is_right()) <= 1
    })
  }
}

test "a worn digit that's left out was misseen, whatever is beside it" (seed: u32, level: Level) {
  var rng = random.new(seed)

  // A digit to practice makes repeats common.
  for bib in deal_photo(edit rng, level, [4]).map(runner => runner.bib()) {
    for at, place in bib {
      if place is not :obscured(_) { continue }
      verdict = mark([bib], [entry_with(:dropped(place), at, bib)], :photo, :top_row).verdicts[0]
      slips = diagnose(verdict, Setting { kind: :photo, keyboard: :top_row })
      expect slips.map(slip => slip.cause) == [:eyes]
    }
  }
}

test "any two digits that trade places are reported as swapped order" (
  seed: u32,
  level: Level,
  keyboard: Keyboard,
) {
  var rng = random.new(seed)
  bib = deal_photo(edit rng, level, [3, 8])[0].bib()
  for second in 0..bib.size {
    for first in 0..second {
      var entry = answer_to(bib)
      if entry[first] == entry[second] or [bib[first], bib[second]].has(:covered) { continue }
      entry.swap(first, second)
      round =
        Outcome(mark([bib], [entry], :photo, keyboard), Setting { kind: :photo, keyboard }, level)
      expect findings([round], :memory) == [Finding { topic: "Swapped order", digits: 2 }]
      expect round.points == bib.size - 2
    }
  }
}
