// The entries that are being typed, in a slot for each runner. With no more slots than runners, a
// tagger can't try several spellings of one bib without giving up another.
import ./bib { Bib, Entry, Symbol }
import ./missed_enter { split_missed_enters }

// This leaves room for two of the longest bibs, with no Enter between them.
const longest_entry = 10

pub type Draft { pub readonly slots: List<Entry>, pub readonly cursor: Int = 0 }
  claim 0 <= @cursor < @slots.size
  claim every slot in @slots { slot.size <= longest_entry }

pub fn Draft.new(runners: Int) -> Draft {
  require runners > 0
  claim result.slots.size == runners

  Draft { slots: List.filled(runners, Entry()) }
}

pub fn Draft.entries(self) -> List<Entry> {
  // All that she typed is handed in, and never more entries than there are slots.
  claim result.size <= @slots.size
  claim every entry: Entry { result.has(entry) == (@slots.has(entry) and entry.size > 0) }

  @slots.filter(slot => not slot.is_empty())
}

// The draft that's marked for a photo with these bibs, which are all of one length.
pub fn Draft.with_missed_enters_split(self, bibs: [Bib]) -> Draft {
  require bibs.size > 0 and bibs[0].size > 0
  claim result.slots == split_missed_enters(@slots, bibs[0].size)

  Draft { ..self, slots: split_missed_enters(@slots, bibs[0].size) }
}

pub fn Draft.is_on_last_slot(self) -> Bool { @cursor == @slots.size - 1 }

pub fn Draft.first_empty_slot(self) -> Int? { @slots.find_where(slot => slot.is_empty()) }

pub fn Draft.add(edit self, symbol: Symbol) {
  // A key goes on the end of the current entry, if there's room, and changes no other.
  spec before = (old @slots)[old @cursor]
  claim @cursor == old @cursor and @slots.size == (old @slots).size
  claim if before.size < 10 {
    @slots[@cursor] == before + [symbol]
  } else {
    @slots[@cursor] == before
  }

  claim every at, slot in old @slots { at == @cursor or @slots[at] == slot }

  if @slots[@cursor].size == longest_entry { return }
  @slots[@cursor].push(symbol)
}

// In an empty slot, this goes back to the one before.
pub fn Draft.erase(edit self) {
  if @slots[@cursor].pop() is none { @move_to(@cursor - 1) }
}

// The cursor stays where it is if there's no such slot.
pub fn Draft.move_to(edit self, slot: Int) {
  claim @slots == old @slots

  if 0 <= slot < @slots.size { @cursor = slot }
}
