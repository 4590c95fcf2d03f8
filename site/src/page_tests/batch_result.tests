import test_tabs { BoundingBox, BrowserTab, css, open_blank_tab, wait }
import ./support/reading { bibs_in_photo, figures, fits_across, slots }
import ./support/starting { start_batch }
import ./support/tagger { enter, tag_blindly, tag_rightly }

with test_tabs

test "a photo with an untagged bib is shown again, with its answers and her entries" {
  tab = start_batch()
  tag_rightly(tab, 3)
  expect bibs_in_photo(tab) == ["454", "213", "525", "321"]
  wait(5s)
  enter(tab, ["5?5", "213", "??", "455"])
  tag_rightly(tab, 8)

  expect tab.texts(css("hgroup > *"))
    == ["That batch didn't pass.", "You made 1 wrong tag, and a pass has none."]
  expect figures(tab) == ["27 of 30", "1", "60.0 s", "1,620"]
  expect tab.texts(css("h3")) == ["Photo 4"] and bibs_in_photo(tab) == ["454", "213", "525", "321"]
  expect tab.texts(css(".answers dd"))
    == ["454 Untagged", "213 Tagged", "525 Untagged", "321 Untagged"]
  expect tab.texts(css(".entries dd")) == ["5?5 Safe", "213 Safe", "?? Empty", "455 Wrong tag"]
}

test "a batch that passes still shows the photos that she left empty" {
  tab = start_batch()
  tag_blindly(tab, 2)
  tag_rightly(tab, 10)
  expect tab.is_visible("That batch passed.")
  expect figures(tab) == ["27 of 30", "0", "51.0 s", "1,905"]
  expect tab.texts(css("h3")) == ["Photo 1", "Photo 2"]
  expect tab.texts(css(".entries dd")) == ["Empty", "Empty", "Empty"]
}

test "each guess at a cover is a wrong tag" {
  tab = start_batch()
  var covers = 0
  for _ in 0..12 {
    bibs = bibs_in_photo(tab)
    covers += bibs.count(bib => bib.has('?'))
    wait(5s)
    enter(tab, bibs.map(bib => bib.replace("?", "0")))
  }

  expect covers > 0 and figures(tab)[..2] == ["{30 - covers} of 30", "{covers}"]
}

test "the longest result fits the narrowest phone, and opens at its top" {
  set_time_limit(120s)
  tab = start_batch()
  tab.resize(320, 560)
  tag_blindly(tab, 11, "1111111111")
  tab.scroll_by(css("html"), 0, 60)
  tag_blindly(tab, 1, "1111111111")
  expect tab.count(css(".photo")) == 12 and fits_across(tab)
  expect tab.bounding_box(css(".masthead")).y == 0.0
}

test "another batch is offered after 0.4 s, and has a result of its own" {
  tab = start_batch()
  for _ in 0..2 {
    tag_blindly(tab, 12)
    wait(390ms)
    expect tab.is_disabled("Start another batch")
    wait(10ms)
    expect figures(tab)[2] == "6.0 s" and not tab.is_focused("Start another batch")
    tab.press_in("My report", "tab")
    expect tab.is_focused("Start another batch")
    tab.press("enter")
    expect tab.is_visible("Photo 1 of 12")
  }

  tab.click("My report")
  expect tab.count(css(".batches tbody tr")) == 2
}

// Taps the middle of this part of the window, whatever is there now.
fn tap_at(tab: BrowserTab, place: BoundingBox) {
  page = tab.bounding_box(css("html"))
  (x, y) = (place.x + place.width / 2.0, place.y + place.height / 2.0)
  tab.finger_down(css("html"), x - page.x, y - page.y)
  tab.finger_up()
}

test "on a phone, a double tap and then Enter don't leave the result, and its offer does" {
  set_time_limit(120s)
  (width, height) = each((320, 560), (390, 800), (568, 320), (1280, 600))
  tab = open_blank_tab()
  tab.add_touch_screen()
  tab.resize(width, height)
  tab.visit("/")
  tab.tap("Start a batch")
  tag_blindly(tab, 11)
  wait(1s)
  enter(tab, ["", "", ""])
  hand_in = tab.bounding_box("Hand in")
  tap_at(tab, hand_in)
  wait(100ms)
  tap_at(tab, hand_in)
  wait(1s)
  tab.press("enter")
  expect tab.is_visible("That batch didn't pass.")

  // Even a slower double tap would miss it.
  offer = tab.bounding_box("Start another batch")
  expect offer.x + offer.width < hand_in.x
  tab.tap("Start another batch")
  expect tab.is_visible("Photo 1 of 12") and slots(tab) == [""]
  tab.tap("My report")
  expect tab.count(css(".batches tbody tr")) == 1
}
