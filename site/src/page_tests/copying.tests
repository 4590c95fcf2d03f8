// Playing and marking a copying round. Its pace has a file of its own.
import test_tabs { BrowserTab, css, wait }
import ./support/reading { dials, numbers_to_copy, slots }
import ./support/starting { start_copying, start_shift }
import ./support/tagger { enter, glance, leave_review, play_cleanly, press_all, type_keys }

with test_tabs

test "the third round's numbers stay in view" {
  tab = start_shift()
  play_cleanly(tab, 2)
  numbers = numbers_to_copy(tab)
  wait(1m)
  expect numbers.size == 4 and numbers_to_copy(tab) == numbers
  enter(tab, numbers)
  expect tab.is_visible("4 of 4 copied")
}

test "a copying round isn't handed in until every number has an entry" {
  tab = start_copying()
  numbers = numbers_to_copy(tab)
  enter(tab, ["", "", "", "", ""])
  tab.press("right")
  enter(tab, [numbers[1], numbers[0], numbers[2]])
  expect slots(tab) == numbers[..3].list() + [""]
  enter(tab, [numbers[3]])
  expect tab.is_visible("4 of 4 copied")
}

fn enter_key(tab: BrowserTab) -> Text { tab.texts(css(".keypad .enter")).join("") }

test "Enter goes to the first empty entry, and its key reads Check once there's none" {
  tab = start_copying()
  numbers = numbers_to_copy(tab)
  press_all(tab, "tab tab tab")
  type_keys(tab, numbers[3])
  expect enter_key(tab) == "Next bib"
  tab.press("enter")
  expect tab.name_of(css(".slot[aria-current]")) == "Entry 1: empty"

  enter(tab, numbers[..2])
  expect tab.name_of(css(".slot[aria-current]")) == "Entry 3: empty"
  expect enter_key(tab) == "Next bib"
  tab.press("7")
  expect slots(tab) == [numbers[0], numbers[1], "7", numbers[3]] and enter_key(tab) == "Check"
}

test "in copying, even a wild entry is taken as a try at the number that's left" {
  tab = start_copying()
  enter(tab, numbers_to_copy(tab)[..3].list() + ["?"])
  expect tab.is_visible("3 of 4 copied") and tab.count(css(".remark.cause-fingers")) == 5
}

fn swap_first_two(number: Str) -> Text { "{number[1..2]}{number[..1]}{number[2..]}" }

test "a swap in copying leaves the level alone, and puts later swaps down to her fingers" {
  tab = start_copying()
  enter(tab, numbers_to_copy(tab).map(swap_first_two))
  expect tab.count(css(".remark.cause-fingers")) == tab.count(css(".remark")) > 0
  leave_review(tab)
  expect dials(tab) == ["2", "4", "3.2 s", "None"]
  enter(tab, glance(tab).map(swap_first_two))
  expect tab.has_text(css(".review"), "you swap keys when copying")
  expect tab.count(css(".remark.cause-memory")) == 0
}

test "the numbers that she copied stay as they were marked" {
  tab = start_copying()
  numbers = numbers_to_copy(tab)
  enter(tab, numbers)
  press_all(tab, "backspace 4")
  expect tab.is_visible("4 of 4 copied") and slots(tab) == numbers
}
