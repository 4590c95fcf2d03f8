// Typing a round's entries on a real keyboard. Tab has a file of its own.
import test_tabs { BrowserTab, css }
import ./support/reading { slots }
import ./support/starting { start_shift }
import ./support/tagger { enter, glance, type_keys }

with test_tabs

test "bibs that are entered backward are all tagged" {
  tab = start_shift()
  enter(tab, glance(tab).reversed())
  expect tab.is_visible("2 of 2 tagged")
}

test "Space and + end a bib and hand in the round, as Enter does" {
  key = each("space", "+")
  tab = start_shift()
  for bib in glance(tab) {
    type_keys(tab, bib)
    tab.press(key)
  }

  expect tab.is_visible("2 of 2 tagged")
}

test "the same bib entered twice tags one runner" {
  tab = start_shift()
  bib = glance(tab)[0]
  enter(tab, [bib, bib])
  expect tab.is_visible("1 of 2 tagged")
}

test "an entry can be corrected until the round is handed in" {
  tab = start_shift()
  _ = glance(tab)
  enter(tab, ["48x/"])
  type_keys(tab, "91")
  tab.press("backspace")
  expect slots(tab) == ["48?", "9"]
  tab.press("left")
  tab.press("backspace")
  tab.click("Entry 2: 9")
  tab.press("5")
  expect slots(tab) == ["48", "95"]
}

fn hold(tab: BrowserTab, key: Str) {
  tab.key_down(key)
  tab.key_repeat(key)
  tab.key_up(key)
}

test "a digit that's held down is typed once, but Backspace repeats" {
  tab = start_shift()
  _ = glance(tab)
  type_keys(tab, "12")
  hold(tab, "3")
  expect slots(tab) == ["123", ""]
  hold(tab, "backspace")
  expect slots(tab) == ["1", ""]
}

test "the slot that's marked as current is the one that's typed in" {
  tab = start_shift()
  _ = glance(tab)
  type_keys(tab, "4 2")
  expect tab.texts(css(".slot[aria-current]")) == ["2"]
}

test "a finger that lands beside the top row's 0 doesn't erase the digit before" {
  tab = start_shift()
  _ = glance(tab)
  type_keys(tab, "42-0")
  expect slots(tab) == ["420", ""]
}
