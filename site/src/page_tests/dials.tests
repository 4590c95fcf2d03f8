import test_tabs { BrowserTab, css, open_tab }
import ./support/reading { dials }
import ./support/tagger { enter, glance, leave_review, play_cleanly, tag_first_photo }

with test_tabs

fn reason(tab: BrowserTab) -> Text { tab.texts(css(".reason")).join("") }

test "a misread digit earns more time, and extra practice" {
  tab = tag_first_photo(["420", "236"])
  expect dials(tab) == ["2", "3", "3.0 s → 3.6 s", "None → 3 8"]
  expect reason(tab) == "Your eyes slipped, so the next photo has more time for each digit."
  leave_review(tab)
  expect dials(tab) == ["2", "3", "3.6 s", "3 8"]
}

test "a forgotten digit earns a smaller crowd" {
  tab = tag_first_photo(["420", "26"])
  expect dials(tab) == ["2 → 1", "3 → 5", "3.0 s → 2.5 s", "None"]
  expect reason(tab) == "Your memory slipped, so the next photo has fewer digits to hold."
  leave_review(tab)
  expect glance(tab).map(bib => bib.size) == [5]
}

test "a wrong key doesn't hold her back" {
  tab = tag_first_photo(["520", "286"])
  expect reason(tab) == "Only your fingers slipped, so the next photo has less time for each digit."
  leave_review(tab)
  enter(tab, glance(tab))
  expect dials(tab) == ["2", "3 → 4", "2.7 s → 3.2 s", "4 5"]
  expect tab.is_visible("Round 2 of 12")
  expect (tab.count(css(".pip.some")), tab.count(css(".pip.all")), tab.count(css(".pip.ahead")))
    == (1, 1, 10)
}

test "the marks of progress show a round with no tags, and which rounds are for copying" {
  tab = tag_first_photo(["777", "777"])
  expect tab.count(css(".pip.none:nth-child(1)")) == 1
  expect tab.count(css(".pip.copying")) == 2
  expect tab.count(css(".pip.copying:nth-child(3), .pip.copying:nth-child(9)")) == 2
}

test "a misread digit isn't given as the reason for another tab's harder level" {
  tab = tag_first_photo(["420", "236"])
  other = open_tab("/")
  other.click("Carry on with the shift")
  play_cleanly(other, 3)
  expect reason(tab)
    == "Another tab has changed the level, so the next photo has more digits to hold and less time for each digit."
}
