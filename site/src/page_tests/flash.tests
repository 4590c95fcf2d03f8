// How long a photo is flashed for, and how a pause keeps one from counting.
import test_tabs { css, wait }
import ../rules/notation { round_of }
import ./support/reading { shows_photo, slots }
import ./support/starting { start_after, start_shift }
import ./support/tagger { enter, glance, press_all, type_keys }

with test_tabs

test "a photo shows for its viewing time, and then has to be typed from memory" {
  tab = start_shift()
  wait(850ms)
  expect tab.is_visible("2 runners, 3 digits") and not shows_photo(tab)
  wait(3s)
  expect shows_photo(tab)
  expect tab.attribute(css(".time-left"), "style")?.contains("3000ms") == true
  wait(100ms)
  expect not shows_photo(tab) and slots(tab) == ["", ""]
}

test "a photo is flashed for its own level's time" {
  tab = start_after([round_of("482", "432")])
  wait(900ms + 3550ms)
  expect shows_photo(tab)
  expect tab.attribute(css(".time-left"), "style")?.contains("3600ms") == true
  wait(100ms)
  expect not shows_photo(tab)
}

test "a photo gets its full time, even if the one before was left half way" {
  tab = start_shift()
  wait(2s)
  tab.click("Bib Numbers at a Glance")
  tab.click("Start a shift")
  wait(900ms + 2950ms)
  expect shows_photo(tab)
  wait(100ms)
  expect not shows_photo(tab)
}

test "a photo's timer doesn't outlive its round" {
  tab = start_shift()
  enter(tab, glance(tab))
  wait(10s)
  expect tab.is_visible("2 of 2 tagged")
}

test "keys do nothing before the photo, and the first one after it takes it away" {
  tab = start_shift()
  enter(tab, ["12"])
  _ = glance(tab)
  tab.press("enter")
  expect shows_photo(tab)
  tab.press("7")
  expect not shows_photo(tab) and slots(tab) == ["7", ""]
}

test "the cursor doesn't move while the photo shows" {
  tab = start_shift()
  _ = glance(tab)
  press_all(tab, "right 7")
  expect slots(tab) == ["7", ""]
}

test "a photo that's interrupted is replaced, and doesn't count" {
  by_escape = each(true, false)
  tab = start_shift()
  first = glance(tab)
  if by_escape { tab.press("escape") } else { tab.hide() }
  wait(1m)
  tab.show()
  expect tab.is_visible("Paused") and not shows_photo(tab)
  tab.click("Carry on")
  expect glance(tab) != first
  tab.reload()
  expect tab.is_visible("Start a shift")
}

test "a photo that's interrupted before it appears is never shown" {
  by_escape = each(true, false)
  tab = start_shift()
  wait(500ms)
  if by_escape { tab.press("escape") } else { tab.hide() }
  wait(1s)
  tab.show()
  expect tab.is_visible("Paused") and not shows_photo(tab)
}

test "each time that she leaves, the photo is paused" {
  tab = start_shift()
  for _ in 0..3 {
    _ = glance(tab)
    tab.hide()
    tab.show()
    tab.click("Carry on")
  }

  expect tab.is_visible("Round 1 of 12")
}

test "a paused photo can't be answered" {
  tab = start_shift()
  _ = glance(tab)
  press_all(tab, "escape 4 / backspace right")
  expect tab.is_visible("Paused") and tab.is_disabled("4")
}

test "looking away while typing loses nothing" {
  tab = start_shift()
  _ = glance(tab)
  type_keys(tab, "48")
  tab.hide()
  tab.show()
  expect slots(tab) == ["48", ""]
}
