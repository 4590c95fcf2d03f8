// What each stage of a round ignores. These are the ways to see a photo for too long, or to have a
// round count twice or not at all.
import test_tabs { BrowserTab, css, wait }
import ../rules/marking { RoundKind }
import ../rules/notation { round_of }
import ./support/reading { numbers_to_copy, shows_photo, slots }
import ./support/starting { start_after, start_copying, start_shift, start_typing }
import ./support/tagger { enter, glance, press_all, type_keys }

with test_tabs

test "a photo is flashed for its own level's time" {
  tab = start_after([round_of("482", "432")])
  wait(900ms + 3550ms)
  expect shows_photo(tab)
  expect tab.attribute(css(".time-left"), "style")?.contains("3600ms") == true
  wait(100ms)
  expect not shows_photo(tab)
}

test "a photo gets its full time, even if the one before was left half way" {
  tab = start_shift()
  wait(2s)
  tab.click("Bib Numbers at a Glance")
  tab.click("Start a shift")
  wait(900ms + 2950ms)
  expect shows_photo(tab)
  wait(100ms)
  expect not shows_photo(tab)
}

test "the cursor doesn't move while the photo shows" {
  tab = start_shift()
  _ = glance(tab)
  press_all(tab, "right 7")
  expect slots(tab) == ["7", ""]
}

test "a paused photo can't be answered" {
  tab = start_shift()
  _ = glance(tab)
  press_all(tab, "escape 4 / backspace right")
  expect tab.is_visible("Paused") and tab.is_disabled("4")
}

test "a marked round can't be changed, paused or handed in again" {
  tab = start_shift()
  enter(tab, glance(tab))
  review = tab.screen()
  press_all(tab, "4 / backspace left escape")
  tab.hide()
  tab.show()
  expect tab.screen() == review
}

test "the numbers that she copied stay as they were marked" {
  tab = start_copying()
  numbers = numbers_to_copy(tab)
  enter(tab, numbers)
  press_all(tab, "backspace 4")
  expect tab.is_visible("4 of 4 copied") and slots(tab) == numbers
}

test "a round that was left can't be handed in from another screen" {
  tab = start_shift()
  _ = glance(tab)
  type_keys(tab, "4")
  tab.click("My report")
  press_all(tab, "+ +")
  expect tab.is_visible("Nothing to report yet")
}

test "Space works the masthead's buttons during a round" {
  tab = start_shift()
  _ = glance(tab)
  tab.press_in("My report", "space")
  expect tab.is_visible("Nothing to report yet")
}

fn hold(tab: BrowserTab, key: Str) {
  tab.key_down(key)
  tab.key_repeat(key)
  tab.key_up(key)
}

test "a digit that's held down is typed once, but Backspace repeats" {
  tab = start_shift()
  _ = glance(tab)
  type_keys(tab, "12")
  hold(tab, "3")
  expect slots(tab) == ["123", ""]
  hold(tab, "backspace")
  expect slots(tab) == ["1", ""]
}

test "the slot that's marked as current is the one that's typed in" {
  tab = start_shift()
  _ = glance(tab)
  type_keys(tab, "4 2")
  expect tab.texts(css(".slot[aria-current]")) == ["2"]
}

test "Tab between two bibs doesn't make the next Enter throw the round away" {
  tab = start_shift()
  _ = glance(tab)
  press_all(tab, "4 2 0 tab 2 8 6 enter")
  expect tab.is_visible("2 of 2 tagged")
}

test "wherever the focus was, once she types, Enter and Space belong to the round" {
  set_time_limit(120s)
  (key, ending) = each(("1", "enter"), ("/", "space"), ("backspace", "enter"), ("left", "space"))
  tab = start_typing(each(RoundKind.photo, :copying))
  type_keys(tab, "48")
  tab.focus(each("Bib Numbers at a Glance", "My report", "Erase"))
  press_all(tab, "{key} {ending} 7")
  expect slots(tab).get(1) == "7"
}

test "a finger that lands beside the top row's 0 doesn't erase the digit before" {
  tab = start_shift()
  _ = glance(tab)
  type_keys(tab, "42-0")
  expect slots(tab) == ["420", ""]
}
