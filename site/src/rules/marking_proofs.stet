// What holds of any marks: order makes no difference, and only right answers earn points.
part of marking

// Bibs may be entered in any order.
pub proof fn order_makes_no_difference(
  bibs: [Bib],
  one: [Entry],
  other: [Entry],
  kind: RoundKind,
  keyboard: Keyboard,
) {
  require is_permutation(one, other)
  claim if mark(bibs, one, kind, keyboard) returns marks {
    if mark(bibs, other, kind, keyboard) returns other_marks { marks == other_marks }
  }

  has_one_order(one, other)
}

proof fn has_one_order(one: [Entry], other: [Entry]) {
  require is_permutation(one, other)
  claim in_order(one) == in_order(other)

  prove every a: Entry {
    every b: Entry {
      if ranks(a) == ranks(b) { a == b }
    }
  }

  permutation_sorted(in_order(one), in_order(other), (a, b) => ranks(a) < ranks(b))
}

// A place earns its point only if its answer was typed, and a key earns one only if it's the answer
// to some place. An exact entry earns them all, and no other of its length does.
pub proof fn only_right_answers_earn(marks: Marks, verdict: Verdict) {
  require marks.verdicts.has(verdict)

  spec entry = entry_for(verdict, marks.entries)
  spec answer = answer_to(verdict.bib)
  claim verdict.points() <= verdict.bib.count(place => entry.has(place.answer()))
  claim verdict.points() <= entry.count(symbol => answer.has(symbol))
  claim if entry.size == answer.size { (verdict.points() == answer.size) == (entry == answer) }

  prove is_faithful(verdict, marks.entries)
  prove verdict.steps.flat_map(step => step.symbols()) == entry
  prove verdict.steps.flat_map(step => step.places()) == verdict.bib
  prove entry.count(key => not entry.has(key)) == 0
  prove verdict.bib.count(place => not answer.has(place.answer())) == 0
  each_point_takes_a_place_and_a_key(verdict.steps, entry)
  each_point_takes_a_place_and_a_key(verdict.steps, answer)
  full_points_leave_only_extras(verdict.steps)
}

// However the symbols are split in two, the bib limits the points for one part, and the entry those
// for the other.
proof fn each_point_takes_a_place_and_a_key(steps: [Step], part: [Symbol]) {
  spec points = steps.count(step => step.is_right())
  spec places = steps.flat_map(step => step.places())
  spec symbols = steps.flat_map(step => step.symbols())
  claim points
    <= places.count(place => part.has(place.answer())) + symbols.count(key => not part.has(key))
  claim points
    <= places.count(place => not part.has(place.answer())) + symbols.count(key => part.has(key))

  if steps.size > 0 {
    each_point_takes_a_place_and_a_key(steps[..steps.size - 1], part)
  }
}

proof fn full_points_leave_only_extras(steps: [Step]) {
  spec points = steps.count(step => step.is_right())
  spec places = steps.flat_map(step => step.places()).size
  spec symbols = steps.flat_map(step => step.symbols()).size
  claim points <= places and points <= symbols
  claim (points == places and points == symbols) == steps.all(step => step.is_right())

  if steps.size > 0 { full_points_leave_only_extras(steps[..steps.size - 1]) }
}

// A bib's covers earn no more points than its own entry has question marks, whatever the other
// entries have. A digit in a cover's place always loses the tag.
pub proof fn guesses_earn_nothing(marks: Marks, verdict: Verdict) {
  require marks.verdicts.has(verdict)

  spec entry = entry_for(verdict, marks.entries)
  spec visible_digits = verdict.bib.count(place => place != :covered)
  claim verdict.points() <= visible_digits + entry.count(symbol => symbol == :question_mark)
  claim every at, place in verdict.bib {
    if place == :covered and entry.get(at) != :question_mark { not verdict.is_tagged() }
  }

  prove is_faithful(verdict, marks.entries)
  prove verdict.steps.flat_map(step => step.symbols()) == entry
  prove verdict.steps.flat_map(step => step.places()) == verdict.bib
  each_point_takes_a_place_and_a_key(verdict.steps, [:question_mark])
}
