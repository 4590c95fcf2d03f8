// What a marked round shows.
import test_tabs { BrowserTab, css }
import ./support/digit_shapes { digit_drawn }
import ./support/reading { dials, numbers_to_copy, remarks }
import ./support/starting { start_shift, tag_first_photo }
import ./support/tagger { enter, glance, leave_review, play_cleanly, press_all }

with test_tabs

fn row(tab: BrowserTab, name: Str) -> Text { tab.texts(css(".verdict .{name}")).join(" ") }

test "each entry is lined up under its own bib, and its slips are explained" {
  tab = tag_first_photo(["236", "402"])
  expect row(tab, "shown") == "4 20 2 8 6"
  expect row(tab, "typed") == "4 02 2 3 6"
  expect tab.texts(css(".cause-eyes .typed")) == ["3"]
  expect remarks(tab)
    == ["Forgotten. 20 became 02: the order was swapped.", "Misseen. 8 looks like 3."]
  expect tab.is_visible("0 of 2 tagged") and tab.is_visible("3 of 6 points")
}

test "an entry that's like no bib is listed apart" {
  tab = tag_first_photo(["777", "420"])
  expect row(tab, "typed") == "4 2 0 – – –"
  expect tab.count(css(".tagged")) == 1
  expect tab.is_visible("Matched to no bib: 777")
}

fn answer_covered_digit(answer: Str) -> BrowserTab {
  tab = start_shift()
  play_cleanly(tab, 1)
  expect glance(tab) == ["?49", "427"] and tab.count(css(".under-cover")) == 0
  enter(tab, ["{answer}49", "427"])
  tab
}

test "a question mark is the right answer for a covered digit" {
  tab = answer_covered_digit("?")
  expect tab.is_visible("2 of 2 tagged") and tab.is_visible("6 of 6 points")
}

test "a guess at a covered digit earns nothing, even if it's the digit that's then uncovered" {
  tab = answer_covered_digit(each("5", "1"))
  expect digit_drawn(tab, ".under-cover") == 5
  expect tab.is_visible("1 of 2 tagged") and tab.is_visible("5 of 6 points")
  expect remarks(tab)
    == ["Covered. It needed a question mark. A guess earns nothing, even a lucky one."]
}

test "a hand that's one key along is told so once, and doesn't get an easier photo" {
  tab = tag_first_photo(["319", "286"])
  expect tab.count(css(".place:nth-child(3) .crease")) == 2
  expect tab.is_visible("1 of 2 tagged") and tab.is_visible("3 of 6 points")
  expect remarks(tab) == ["Wrong key. Your hand was one key along."]
  expect tab.texts(css(".cause-fingers .typed")) == ["3", "1", "9"]
  expect tab.count(css(".strays")) == 0
  leave_review(tab)
  expect dials(tab)[..3] == ["2", "3", "2.7 s"]
  tab.click("My report")
  expect tab.texts(css(".lost"))
    == ["0 digits misseen in photos", "0 digits forgotten in photos", "3 digits mistyped in photos"]
  expect tab.texts(css(".findings li")) == ["Neighboring keys 3"]
  expect tab.name_of(css(".key-map")) == "On the top row, you hit 9 for 0, 1 for 2, 3 for 4"
}

test "in copying, each number that's one key along is told so once, and the level stays" {
  // The photos are played, and not just saved, since these are the numbers that are dealt then.
  tab = start_shift()
  play_cleanly(tab, 2)
  expect numbers_to_copy(tab) == ["76314", "31679", "99037", "81875"]
  enter(
    tab,
    each("87425 42780 99037 92986", "92986 99037 87425 42780")
      .words()
      .list()
      .map(word => Text(word)),
  )
  expect tab.is_visible("1 of 4 copied")
  expect row(tab, "shown") == "7 6 3 1 4 3 1 6 7 9 9 9 0 3 7 8 1 8 7 5"
  expect row(tab, "typed") == "8 7 4 2 5 4 2 7 8 0 9 9 0 3 7 9 2 9 8 6"
  expect remarks(tab) == List.filled(3, "Wrong key. Your hand was one key along.")
  leave_review(tab)
  expect dials(tab)[..3] == ["2", "4", "3.2 s"]
  tab.click("My report")
  expect tab.is_visible("In plain copying, you mistyped 15 of 20 digits.")
}

test "a marked round can't be changed, paused or handed in again" {
  tab = start_shift()
  enter(tab, glance(tab))
  review = tab.screen()
  press_all(tab, "4 / backspace left escape")
  tab.hide()
  tab.show()
  expect tab.screen() == review
}
