// Two bibs in one entry, as the page takes them.
import test_tabs { BrowserTab, css, wait }
import ../rules/notation { round_of }
import ./support/reading { bibs_in_photo, dials, figures, marks, numbers_to_copy, remarks, slots }
import ./support/saved { hardest_rung, saved_rounds }
import ./support/starting { start_at_rung, start_batch, start_copying, tag_first_photo }
import ./support/tagger { enter, glance, leave_review, tag_rightly }

with test_tabs

fn times_told(tab: BrowserTab) -> Int { tab.screen().split_text("missed an Enter").list().size - 1 }

test "two bibs in one entry are both tagged, and the next photo is harder" {
  tab = tag_first_photo(["420286"])
  expect slots(tab) == ["420286", ""]
  tab.press("enter")
  expect marks(tab) == ["2 of 2 tagged", "6 of 6 points"] and tab.count(css(".remark")) == 0
  expect tab.texts(css(".verdict .typed")).join("") == "420286" and times_told(tab) == 1

  leave_review(tab)
  expect dials(tab)[..3] == ["2", "3", "2.7 s"]
  enter(tab, glance(tab))
  expect marks(tab)[0] == "2 of 2 tagged" and times_told(tab) == 0
}

test "a slip in one half is only that slip" {
  tab = tag_first_photo(["420236", ""])
  expect marks(tab) == ["1 of 2 tagged", "5 of 6 points"] and times_told(tab) == 1
  expect remarks(tab) == ["Misseen. 8 looks like 3."]
}

test "each half can be a shifted hand, which doesn't hold her back" {
  tab = tag_first_photo(["319175", ""])
  expect marks(tab) == ["0 of 2 tagged", "0 of 6 points"] and times_told(tab) == 1
  expect tab.texts(css(".verdict .typed")).join("") == "319175"
  for bib in 1..=2 {
    expect tab.texts(css(".verdict:nth-child({bib}) .remark"))
      == ["Wrong key. Your hand was one key along."]
  }

  expect dials(tab)[2] == "3.0 s → 2.7 s"
}

test "with no entry left empty, nothing is split" {
  tab = tag_first_photo(["420286", "286"])
  expect marks(tab)[0] == "1 of 2 tagged" and times_told(tab) == 0
}

test "nor is an entry that's a key short of two bibs" {
  tab = tag_first_photo(["42028", ""])
  expect marks(tab) == ["0 of 2 tagged", "3 of 6 points"] and times_told(tab) == 0
}

test "two missed Enters in the hardest photo are both split, and she's told once" {
  tab = start_at_rung(hardest_rung)
  bibs = glance(tab)
  wait(10s)
  enter(tab, ["", bibs[3] + bibs[0], "", bibs[1] + bibs[2]])
  expect marks(tab) == ["4 of 4 tagged", "20 of 20 points"] and times_told(tab) == 1
}

test "the round is saved as if the halves had been typed apart" {
  halves = each("286 420", "319 286", "402 2?6", "420 420", "777 ???")
  tab = tag_first_photo([halves.replace(" ", ""), ""])
  saved = saved_rounds(tab)[0]
  apart = round_of("42~0 28~6", halves)
  expect saved == apart
}

test "nothing is split in copying" {
  tab = start_copying()
  numbers = numbers_to_copy(tab)
  enter(tab, [numbers[0] + numbers[1], numbers[2], numbers[3], ""])
  expect slots(tab) == [numbers[0] + numbers[1], numbers[2], numbers[3], ""]
  enter(tab, [numbers[1]])
  expect marks(tab)[0] == "3 of 4 copied" and times_told(tab) == 0
}

test "a batch's last photo can be tagged in two entries, and isn't shown again" {
  tab = start_batch()
  tag_rightly(tab, 11)
  bibs = bibs_in_photo(tab)
  wait(5s)
  enter(tab, [bibs[0] + bibs[1] + "7", bibs[2] + bibs[3], ""])
  expect slots(tab) == [bibs[0] + bibs[1], bibs[2] + bibs[3], "", ""]
  tab.press("enter")
  expect figures(tab) == ["30 of 30", "0", "60.0 s", "1,800"] and tab.count(css(".photo")) == 0
}

test "a photo with one runner has no entry for a second half" {
  tab = start_batch()
  expect bibs_in_photo(tab) == ["420"]
  wait(5s)
  enter(tab, ["420420"])
  tag_rightly(tab, 11)
  expect figures(tab)[..2] == ["29 of 30", "1"]
  expect tab.texts(css(".entries dd")) == ["420420 Wrong tag"]
}

test "a photo that's shown again has the halves as her entries" {
  tab = start_batch()
  tag_rightly(tab, 3)
  expect bibs_in_photo(tab) == ["454", "213", "525", "321"]
  wait(5s)
  enter(tab, ["", "213455", "321", ""])
  tag_rightly(tab, 8)
  expect figures(tab)[..2] == ["28 of 30", "1"]
  expect tab.texts(css(".entries dd")) == ["213 Safe", "455 Wrong tag", "321 Safe", "Empty"]
}
