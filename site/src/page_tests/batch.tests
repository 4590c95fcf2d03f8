// Playing a batch: its photos, its keys and its clock.
import test_tabs { BrowserTab, css, wait }
import ../rules/history { rounds_of }
import ../rules/notation { round_of }
import ./support/reading { bibs_in_photo, figures, slots }
import ./support/starting { open_after, start_batch }
import ./support/tagger { enter, press_all, tag_blindly, tag_rightly, type_keys }

with test_tabs

fn shows_no_photo(tab: BrowserTab) -> Bool { tab.count(css(".photo, .bib, .slot")) == 0 }

test "every bib, at 5 s a photo, is 1,800 an hour" {
  tab = start_batch()
  var lengths = List<Text>()
  for photo in 1..=12 {
    bibs = bibs_in_photo(tab)
    expect tab.is_visible("Photo {photo} of 12") and slots(tab) == List.filled(bibs.size, Text())
    lengths.push(bibs.map(bib => "{bib.size}").join(""))
    wait(5s)
    enter(tab, bibs.reversed())
  }

  expect lengths.join(" ") == "3 33 333 3333 4 44 444 4444 5 55 555 5555"
  expect figures(tab) == ["30 of 30", "0", "60.0 s", "1,800"]
  expect tab.is_visible("That batch passed.") and shows_no_photo(tab)
}

test "a pause hides the photo and its entries, and isn't timed" {
  tab = start_batch()
  tag_rightly(tab, 1)
  bibs = bibs_in_photo(tab)
  wait(2s)
  type_keys(tab, bibs[0][..1])
  by_keys = each(true, false)
  if by_keys { tab.press("escape") } else { tab.hide() }
  expect shows_no_photo(tab)
  wait(30s)
  tab.show()
  press_all(tab, "7 / backspace right escape")
  wait(30s)
  expect shows_no_photo(tab) and tab.is_disabled("7")

  if by_keys { tab.press("enter") } else { tab.click("Carry on") }
  expect bibs_in_photo(tab) == bibs and slots(tab) == [bibs[0][..1], ""]
  wait(3s)
  enter(tab, [bibs[0][1..], bibs[1]])
  tag_rightly(tab, 10)
  expect figures(tab) == ["30 of 30", "0", "60.0 s", "1,800"]
}

test "the keys, the keypad and the entries work as in the drill, and the photo stays" {
  tab = start_batch()
  tag_blindly(tab, 2)
  bibs = bibs_in_photo(tab)
  wait(1m)
  press_all(tab, "1 / x 2 backspace tab 3 right 4 tab left shift+tab 5")
  for key in ["Next bib", "6", "Question mark", "7", "Erase", "Entry 3: 4", "8"] { tab.click(key) }
  expect slots(tab) == ["1?5", "36?", "48"] and bibs_in_photo(tab) == bibs
  expect tab.texts(css(".slot[aria-current]")) == ["48"]

  press_all(tab, "shift+tab shift+tab shift+tab")
  expect tab.is_focused("My report")
  press_all(tab, "tab enter 9")
  expect slots(tab) == ["1?5", "36?9", "48"]
}

test "while it's paused, Tab is the browser's, and Enter works after the keypad was used" {
  tab = start_batch()
  tab.click("7")
  tab.hide()
  tab.show()
  tab.press("enter")
  expect slots(tab) == ["7"]
  tab.press("escape")
  tab.press_in("My report", "tab")
  expect tab.is_focused("Carry on")
}

test "a batch that's left or reloaded is discarded, and the next has fresh photos" {
  tab = start_batch()
  tag_blindly(tab, 3)
  fourth = bibs_in_photo(tab)
  if each(true, false) { tab.reload() } else { tab.click("My report") }
  wait(1s)
  tab.click("Bib Numbers at a Glance")
  tab.click("Start a batch")
  expect tab.is_visible("Photo 1 of 12") and slots(tab) == [""]
  tag_blindly(tab, 3)
  expect bibs_in_photo(tab) != fourth
}

test "her level and practice digits play no part in a batch, even during a shift" {
  tab = open_after(rounds_of(each(0, 6), photo: round_of("482", "432")))
  tab.click("Start a batch")
  tag_blindly(tab, 3)

  // Random numbers are the same in every test.
  expect bibs_in_photo(tab) == ["454", "213", "525", "321"]
}
