// What's kept of a batch, how the report lists it, and what it leaves alone.
import test_tabs { BrowserTab, css, open_tab, wait }
import ../rules/notation { round_of }
import ../rules/score { score_of }
import ./support/reading { batch_rows, bibs_in_photo }
import ./support/saved { save_scores, saved_text }
import ./support/starting { open_after, start_batch }
import ./support/tagger { batches_in_report, enter, tag_blindly }

with test_tabs

// Plays a batch in this time. Her first entries are these, and the rest are right.
fn play_batch(tab: BrowserTab, time: Duration, first_entries: [Text]) {
  tab.click("Start a batch")
  wait(time - 12s)
  var entered = 0
  for _ in 0..12 {
    wait(1s)
    for bib in bibs_in_photo(tab) {
      enter(tab, [first_entries.get(entered) else bib])
      entered += 1
    }
  }

  tab.click("My report")
}

test "the report lists batches newest first, and the best is one that passed" {
  set_time_limit(120s)
  tab = open_tab("/")
  play_batch(tab, 70s, ["", "", ""])
  play_batch(tab, 48s, ["1"])
  play_batch(tab, 39s, ["", "", "", ""])
  tab.reload()
  expect batches_in_report(tab) == [
    "Batch 3 | 26 of 30 | 0 | 39.0 s | 2,400 | Didn't pass",
    "Batch 2 | 29 of 30 | 1 | 48.0 s | 2,175 | Didn't pass",
    "Batch 1 Best | 27 of 30 | 0 | 70.0 s | 1,388 | Passed",
  ]
  expect tab.is_visible("No shifts yet") and tab.is_visible("Start a shift")
}

test "a batch in the middle of a shift leaves the saved shifts just as they were" {
  tab = open_after([round_of("482", "432")])
  shifts = saved_text(tab)
  tab.click("My report")
  tab.click("Start a batch")
  tag_blindly(tab, 12, "838")
  expect batches_in_report(tab).size == 1 and saved_text(tab) == shifts
  tab.click("Carry on with the shift")
  expect tab.is_visible("Round 2 of 12")
}

test "of 21 batches the latest 20 are listed, with two that were open at once, until Start over" {
  one = open_tab("/")
  save_scores(one, List.filled(19, score_of(26, 0, 1m)))
  one.click("Start a batch")
  other = start_batch()
  tag_blindly(one, 12)
  tag_blindly(other, 12, "1")
  listed = batches_in_report(one)
  expect listed.size == 20
    and listed[..2] == [
      "Batch 21 | 0 of 30 | 30 | 12.0 s | 0 | Didn't pass",
      "Batch 20 | 0 of 30 | 0 | 6.0 s | 0 | Didn't pass",
    ]
  expect listed[19] == "Batch 2 | 26 of 30 | 0 | 60.0 s | 1,560 | Didn't pass"

  one.click("Start over")
  expect one.has_text(css("dialog"), "This erases all your shifts and batches")
  one.click("Cancel")
  expect batch_rows(one) == listed
  one.click("Start over")
  one.click("Erase")
  expect one.is_visible("Nothing to report yet") and batch_rows(one).is_empty()
  expect batches_in_report(other).is_empty() and other.is_visible("Nothing to report yet")
}

test "a batch is kept once, however the result is left, and not at all if it's left unfinished" {
  tab = start_batch()
  tag_blindly(tab, 12)
  tab.hide()
  tab.show()
  enter(tab, ["", ""])
  expect batches_in_report(tab).size == 1

  tab.click("Start a batch")
  tag_blindly(tab, 11)
  wait(1s)
  enter(tab, ["", "", ""])
  tab.click("My report")
  enter(tab, [""])
  expect batch_rows(tab).size == 1
}
