// A round is kept only if the saved history is still the one that it was dealt from.
import test_tabs { BrowserTab, css, open_tab, wait }
import ./rules/notation { round_of }
import ./tagger {
  bibs_in_photo, enter, glance, leave_review, numbers_to_copy, open_after, play_cleanly,
  start_shift,
}

with test_tabs

const history_key = "bib-numbers-at-a-glance"

fn says_it_did_not_count(tab: BrowserTab) -> Bool {
  tab.is_visible("That round didn't count")
    and tab.has_text(css(".viewfinder"), "Another tab changed your saved shifts")
}

fn open_round() -> BrowserTab {
  tab = open_tab("/")
  tab.click(css(".hero button"))
  tab
}

test "a round that's handed in from two tabs counts once, and the second goes on to copying" {
  one = start_shift()
  play_cleanly(one, 1)
  other = open_round()
  (bibs, other_bibs) = (glance(one), bibs_in_photo(other))
  enter(one, bibs)
  saved = one.stored(:local, history_key)
  enter(other, other_bibs)
  expect says_it_did_not_count(other) and not says_it_did_not_count(one)
  expect other.stored(:local, history_key) == saved and other.count(css(".review")) == 0

  wait(500ms)
  if each(true, false) { other.press("enter") } else { other.click("Carry on") }
  expect other.is_visible("Round 3 of 12") and numbers_to_copy(other).size == 4
  other.click("My report")
  expect other.texts(css(".stats dd"))[0] == "4 of 4"
}

test "a round that's open during Start over doesn't begin the new history" {
  tab = start_shift()
  play_cleanly(tab, 1)
  bibs = glance(tab)
  other = open_tab("/")
  for button in ["My report", "Start over", "Erase"] { other.click(button) }
  enter(tab, bibs)
  expect says_it_did_not_count(tab)
  other.reload()
  other.click("My report")
  expect other.is_visible("Nothing to report yet")
  leave_review(tab)
  expect tab.is_visible("Round 1 of 12") and tab.texts(css(".dial dd"))[..3] == ["2", "3", "3.0 s"]
}
