// A missed Enter leaves two bibs in one entry. That entry is split, so that it costs nothing.
import ./bib { Bib, Entry }
import ./tags { count_wrong_tags, is_masked, question_marks_add_no_wrong_tag }

// There's a slot for each runner, and each second half uses up an empty one. If too few are empty,
// nothing is split, since any choice would go by her order or by her digits.
pub fn split_missed_enters(slots: [Entry], bib_length: Size) -> List<Entry> {
  require bib_length > 0

  spec missed = missed_enters(slots, bib_length)
  claim if 0 < missed <= empty_slots(slots) {
    result.filter(entry => entry.size > 0) == slots.flat_map(slot => as_meant(slot, bib_length))
  } else {
    result == slots
  }

  // She never gets more tries than runners, and no key is lost, made up or moved.
  claim result.size == slots.size
  claim result.flat_map(entry => entry) == slots.flat_map(slot => slot)

  to_split = slots.count(slot => slot.size == 2 * bib_length)
  empty = slots.count(slot => slot.is_empty())
  if to_split == 0 or to_split > empty { return slots.list() }

  var entries = slots.flat_map(slot => entries_in(slot, bib_length))
  proof adds_up(slots, bib_length)
  entries.grow_by(empty - to_split, Entry())
  entries
}

fn entries_in(slot: Entry, bib_length: Size) -> List<Entry> {
  if slot.is_empty() { return [] }
  if slot.size != 2 * bib_length { return [slot] }
  [slot[..bib_length].list(), slot[bib_length..].list()]
}

spec fn missed_enters(slots: [Entry], bib_length: Size) -> Int {
  slots.count(slot => slot.size == bib_length + bib_length)
}

spec fn empty_slots(slots: [Entry]) -> Int { slots.count(slot => slot.size == 0) }

spec fn as_meant(slot: Entry, bib_length: Size) -> [Entry] {
  middle = slot.size / 2
  if slot.size == 0 { return [] }
  if slot.size == bib_length + bib_length { [slot[..middle], slot[middle..]] } else { [slot] }
}

proof fn adds_up(slots: [Entry], bib_length: Size) {
  require bib_length > 0

  spec meant = slots.flat_map(slot => as_meant(slot, bib_length))
  claim meant.size == slots.size + missed_enters(slots, bib_length) - empty_slots(slots)
  claim meant.flat_map(entry => entry) == slots.flat_map(slot => slot)
  claim every entry in meant { entry.size > 0 }

  if slots.size > 0 { adds_up(slots[..slots.size - 1], bib_length) }
}

// Two bibs in one entry, with another left empty, are handed in as the entries that they'd have
// been apart. That holds wherever they are, and whatever other Enters she missed. Only the order
// can differ, which marking ignores.
pub proof fn same_as_typed_apart(
  together: [Entry],
  apart: [Entry],
  others: [Entry],
  first: Entry,
  second: Entry,
) {
  spec length = first.size

  require length > 0 and second.size == length
  require is_permutation(together, others + [first + second, []])
  require is_permutation(apart, others + [first, second])
  require missed_enters(others, length) <= empty_slots(others)

  spec one = split_missed_enters(together, length)
  spec other = split_missed_enters(apart, length)
  claim is_permutation(one, other)

  prove missed_enters(together, length) == missed_enters(others, length) + 1
  prove empty_slots(together) == empty_slots(others) + 1
  prove missed_enters(apart, length) == missed_enters(others, length)
  prove empty_slots(apart) == empty_slots(others)
  prove as_meant(first + second, length) == [first, second]
  prove as_meant(first, length) == [first] and as_meant(second, length) == [second]
  prove every entry: Entry { one.count_of(entry) == other.count_of(entry) } by {
    count_after_splitting(together, length, entry)
    count_after_splitting(apart, length, entry)
    two_more_slots(together, others, first + second, [], length, entry)
    two_more_slots(apart, others, first, second, length, entry)
  }
}

proof fn two_more_slots(
  slots: [Entry],
  others: [Entry],
  one: Entry,
  other: Entry,
  bib_length: Size,
  entry: Entry,
) {
  require is_permutation(slots, others + [one, other])
  claim times_meant(slots, bib_length, entry)
    == times_meant(others, bib_length, entry)
      + as_meant(one, bib_length).count_of(entry)
      + as_meant(other, bib_length).count_of(entry)
}

// The order of her entries makes no difference to which of them are split.
pub proof fn order_plays_no_part(one: [Entry], other: [Entry], bib_length: Size) {
  require bib_length > 0 and is_permutation(one, other)

  spec one_split = split_missed_enters(one, bib_length)
  spec other_split = split_missed_enters(other, bib_length)
  claim is_permutation(one_split, other_split)

  prove missed_enters(one, bib_length) == missed_enters(other, bib_length)
  prove empty_slots(one) == empty_slots(other)
  prove every entry: Entry { one_split.count_of(entry) == other_split.count_of(entry) } by {
    count_after_splitting(one, bib_length, entry)
    count_after_splitting(other, bib_length, entry)
    permutation_sum(one, other, slot => as_meant(slot, bib_length).count_of(entry))
  }
}

spec fn times_meant(slots: [Entry], bib_length: Size, entry: Entry) -> Int {
  slots.sum(slot => as_meant(slot, bib_length).count_of(entry))
}

proof fn count_after_splitting(slots: [Entry], bib_length: Size, entry: Entry) {
  require bib_length > 0

  spec spare = empty_slots(slots) - missed_enters(slots, bib_length)
  claim split_missed_enters(slots, bib_length).count_of(entry)
    == if spare < 0 {
      slots.count_of(entry)
    } else {
      times_meant(slots, bib_length, entry) + if entry.size == 0 { spare } else { 0 }
    }

  counts_by_slot(slots, bib_length, entry)
}

proof fn counts_by_slot(slots: [Entry], bib_length: Size, entry: Entry) {
  claim slots.flat_map(slot => as_meant(slot, bib_length)).count_of(entry)
    == times_meant(slots, bib_length, entry)
  claim if missed_enters(slots, bib_length) == 0 {
    slots.count_of(entry)
      == times_meant(slots, bib_length, entry)
        + if entry.size == 0 { empty_slots(slots) } else { 0 }
  }

  if slots.size > 0 { counts_by_slot(slots[..slots.size - 1], bib_length, entry) }
}

// A question mark in place of a digit still never adds a wrong tag.
pub proof fn question_marks_stay_safe(bibs: [Bib], bold: [Entry], wary: [Entry], bib_length: Size) {
  require bib_length > 0
  require wary.size == bold.size and every at, entry in bold { is_masked(entry, wary[at]) }
  claim count_wrong_tags(bibs, split_missed_enters(wary, bib_length))
    <= count_wrong_tags(bibs, split_missed_enters(bold, bib_length))

  masks_the_halves(bold, wary, bib_length)
  question_marks_add_no_wrong_tag(
    bibs,
    split_missed_enters(bold, bib_length),
    split_missed_enters(wary, bib_length),
  )
}

proof fn masks_the_halves(bold: [Entry], wary: [Entry], bib_length: Size) {
  require wary.size == bold.size and every at, entry in bold { is_masked(entry, wary[at]) }

  spec bold_halves = bold.flat_map(slot => as_meant(slot, bib_length))
  spec wary_halves = wary.flat_map(slot => as_meant(slot, bib_length))
  claim missed_enters(bold, bib_length) == missed_enters(wary, bib_length)
  claim empty_slots(bold) == empty_slots(wary)
  claim wary_halves.size == bold_halves.size
    and every at, half in bold_halves { is_masked(half, wary_halves[at]) }

  if bold.size > 0 {
    masks_the_halves(bold[..bold.size - 1], wary[..wary.size - 1], bib_length)
  }
}
