// Forgives a missed Enter between two bibs, by splitting the entry that has both.
import ./bib { Entry }

// There's a slot for each runner, and each second half uses up an empty one. If too few are empty,
// nothing is split, since any choice would go by her order or by her digits.
pub fn split_run_together(slots: [Entry], bib_length: Int) -> List<Entry> {
  require bib_length > 0

  run_together = slots.count(slot => slot.size == 2 * bib_length)
  empty = slots.count(slot => slot.is_empty())
  if run_together == 0 or run_together > empty { return slots.list() }

  var entries = slots.flat_map(slot => entries_in(slot, bib_length))
  entries.grow_by(empty - run_together, Entry())
  entries
}

fn entries_in(slot: Entry, bib_length: Int) -> List<Entry> {
  if slot.is_empty() { return [] }
  if slot.size != 2 * bib_length { return [slot] }
  [slot[..bib_length].list(), slot[bib_length..].list()]
}
