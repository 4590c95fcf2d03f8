// How the next photo is fitted to her, as the dials show it and as it's dealt.
import test_tabs { css, wait }
import ../rules/notation { round_of }
import ./support/reading { dials, numbers_to_copy, reason }
import ./support/starting { open_after, start_after, start_shift, tag_first_photo }
import ./support/tagger { enter, glance, leave_review, play_cleanly }

with test_tabs

test "a misread digit earns more time, and extra practice" {
  tab = tag_first_photo(["420", "236"])
  expect dials(tab) == ["2", "3", "3.0 s → 3.6 s", "None → 3 8"]
  expect reason(tab) == "Your eyes slipped, so the next photo has more time for each digit."
  leave_review(tab)
  expect dials(tab) == ["2", "3", "3.6 s", "3 8"]
}

test "a forgotten digit earns a smaller crowd" {
  tab = tag_first_photo(["420", "26"])
  expect dials(tab) == ["2 → 1", "3 → 5", "3.0 s → 2.5 s", "None"]
  expect reason(tab) == "Your memory slipped, so the next photo has fewer digits to hold."
  leave_review(tab)
  expect glance(tab).map(bib => bib.size) == [5]
}

test "a wrong key doesn't hold her back" {
  tab = tag_first_photo(["520", "286"])
  expect reason(tab) == "Only your fingers slipped, so the next photo has less time for each digit."
  leave_review(tab)
  enter(tab, glance(tab))
  expect dials(tab) == ["2", "3 → 4", "2.7 s → 3.2 s", "4 5"]
  expect tab.is_visible("Round 2 of 12")
  expect (tab.count(css(".pip.some")), tab.count(css(".pip.all")), tab.count(css(".pip.ahead")))
    == (1, 1, 10)
}

test "the level that was reached outlasts a reload" {
  tab = start_shift()
  _ = glance(tab)
  wait(4s)
  enter(tab, ["", ""])
  expect tab.is_visible("0 of 2 tagged")
  tab.reload()
  tab.click("Carry on with the shift")
  expect tab.is_visible("1 runner, 5 digits")
}

test "each photo is kept with the level that it was played at" {
  tab = start_shift()
  play_cleanly(tab, 4)
  tab.click("My report")
  expect tab.texts(css(".photo-stack b")) == ["2×3", "2×3", "2×4"]
  expect tab.texts(css(".photo-stack small")) == ["3.0 s", "2.7 s", "3.2 s"]
}

test "two digits that she mixed up make up far more than a fifth of the next photos" {
  tab = start_after([round_of("482", "432")])
  var seen = ""
  for _ in 0..30 {
    seen.add(glance(tab).join(""))
    tab.press("escape")
    tab.press("enter")
  }

  expect 3 * seen.bytes.count(byte => byte is '3' | '8') > seen.size
}

test "numbers to copy have her practice digits too" {
  tab = open_after([round_of("482", "432"), round_of("482", "482")])
  var seen = ""
  for _ in 0..10 {
    tab.click("Carry on with the shift")
    seen.add(numbers_to_copy(tab).join(""))
    tab.click("Bib Numbers at a Glance")
  }

  expect 3 * seen.bytes.count(byte => byte is '3' | '8') > seen.size
}
