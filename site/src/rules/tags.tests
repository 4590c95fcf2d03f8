import ./dealing { Runner }
import ./notation { bibs_of, entries_of, entry_of }

// The photo has 4821 and 3?56, with a 0 under the cover. This gives the tagged and the wrong tags.
fn marks_for(one: Str, other: Str) -> (Int, Int) {
  runners = [Runner { number: [4, 8, 2, 1] }, Runner { number: [3, 0, 5, 6], wear: :cover(1) }]
  (bibs, entries) = (runners.map(runner => runner.bib()), [entry_of(one), entry_of(other)])
  (count_tagged(bibs, entries), count_wrong_tags(bibs, entries))
}

test marks_for {
  "3?56", "4821" => (2, 0)
  "4821", "4821" => (1, 0)
  "48?1", "????" => (0, 0)
  "?", ""        => (0, 0)
  "4821", "3056" => (1, 1)
  "4821", "3?5"  => (1, 1)
  "3710", "3?56" => (1, 1)
  "4856", "3?21" => (0, 2)
  "1357", "1357" => (0, 2)
}

test "a creased or partly hidden digit can be seen" {
  expect tag_of(entry_of("?8?1"), bibs_of("4~821")) == :safe
  expect count_tagged(bibs_of("4~821"), entries_of("4821")) == 1
}

test "an extra question mark makes a wrong tag of a right entry, but not of one with no digits" {
  expect tag_of(entry_of("4821?"), bibs_of("4821")) == :wrong
  expect tag_of(entry_of("???????"), bibs_of("4821")) == :empty
}

// Each way of writing this bib with question marks in place of some of its digits.
fn safe_spellings(bib: Str) -> List<Text> {
  var spellings: List<Text> = [""]
  for key in bib.chars {
    spellings = spellings.flat_map(start => ["{start}{key}", "{start}?"])
  }

  spellings
}

test "of all short entries, just a bib's own spellings and those with no digits aren't wrong" {
  safe = safe_spellings("121") + safe_spellings("2?2")
  var entries: List<Text> = [""]
  for _ in 0..5 {
    for entry in entries {
      is_wrong = not entry.replace("?", "").is_empty() and not safe.has(entry)
      expect (tag_of(entry_of(entry), bibs_of("1~21 2?2")) == :wrong) == is_wrong
    }

    entries = entries.flat_map(start => ["{start}1", "{start}2", "{start}?"])
  }
}
