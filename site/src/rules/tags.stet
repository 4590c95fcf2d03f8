// Marks a photo of a timed batch, by which bibs were tagged and which entries are wrong tags.
import ./bib { Bib, Entry, Symbol, answer_to }
import ./keyboards { Keyboard }
import ./marking { mark }

// A safe entry can't send the photo to the wrong runner, even if it tags nobody.
pub type Tag = empty | safe | wrong

pub fn tag_of(entry: Entry, bibs: [Bib]) -> Tag {
  spec has_digit = any symbol in entry { symbol is :digit(_) }
  claim (result == :empty) == not has_digit
  claim (result == :safe) == (has_digit and any bib in bibs { shows_each_digit(bib, entry) })

  // A right entry is never held against her.
  claim every bib in bibs {
    if entry == answer_to(bib) { result != :wrong }
  }

  if entry.all(symbol => symbol == :question_mark) { return :empty }
  if bibs.any(bib => is_safe_for(bib, entry)) { :safe } else { :wrong }
}

spec fn shows_each_digit(bib: Bib, entry: [Symbol]) -> Bool {
  entry.size == bib.size and every at, symbol in entry {
    if symbol is :digit(digit) { bib[at] == :clear(digit) or bib[at] == :obscured(digit) }
  }
}

fn is_safe_for(bib: Bib, entry: Entry) -> Bool {
  claim result == shows_each_digit(bib, entry)

  if entry.size != bib.size { return false }
  for at, symbol in entry {
    if symbol != :question_mark and symbol != bib[at].answer() { return false }
  }

  true
}

pub fn is_tagged(bib: Bib, entries: [Entry]) -> Bool { entries.has(answer_to(bib)) }

pub fn count_tagged(bibs: [Bib], entries: [Entry]) -> Int {
  bibs.count(bib => is_tagged(bib, entries))
}

pub fn count_wrong_tags(bibs: [Bib], entries: [Entry]) -> Int {
  entries.count(entry => tag_of(entry, bibs) == :wrong)
}

// So long as no two bibs read the same, a batch tags just those that the drill would.
pub proof fn tags_as_the_drill_does(bibs: [Bib], entries: [Entry], keyboard: Keyboard) {
  require every later in 0..bibs.size {
    every earlier in 0..later { answer_to(bibs[earlier]) != answer_to(bibs[later]) }
  }

  claim if mark(bibs, entries, :photo, keyboard) returns marks {
    every at, bib in bibs { marks.verdicts[at].is_tagged() == is_tagged(bib, entries) }
  }
}

pub proof fn order_of_entries_never_matters(bibs: [Bib], one: [Entry], other: [Entry]) {
  require is_permutation(one, other)
  claim every bib in bibs { is_tagged(bib, one) == is_tagged(bib, other) }
  claim count_tagged(bibs, one) == count_tagged(bibs, other)
  claim count_wrong_tags(bibs, one) == count_wrong_tags(bibs, other)
}

// `wary` is `bold` with question marks in place of any of its digits.
pub proof fn question_marks_add_no_wrong_tag(bibs: [Bib], bold: [Entry], wary: [Entry]) {
  require wary.size == bold.size and every at, entry in bold { is_masked(entry, wary[at]) }
  claim count_wrong_tags(bibs, wary) <= count_wrong_tags(bibs, bold)
}

pub spec fn is_masked(entry: [Symbol], masked: [Symbol]) -> Bool {
  masked.size == entry.size
    and every at, symbol in masked { symbol == entry[at] or symbol == :question_mark }
}
