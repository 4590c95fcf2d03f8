// For 0.4 s, a second press or tap doesn't skip what the first one brought up.
import test_tabs { BoundingBox, BrowserTab, css, open_tab, wait }
import ./support/reading { bibs_in_photo, figures, marks, slots }
import ./support/starting {
  open_on_phone, start_batch, start_on_phone, start_shift, tag_first_photo,
}
import ./support/tagger { enter, glance, press_all, put_down, tag_blindly, tag_rightly, type_keys }

with test_tabs

test "a review can't be left at 0.39 s, by Enter or by a click, and can at 0.4 s" {
  tab = tag_first_photo(["319175", ""])
  wait(390ms)
  tab.press("enter")
  tab.click("Next")
  expect tab.is_visible("Round 1 of 12") and marks(tab) == ["0 of 2 tagged", "0 of 6 points"]
  wait(10ms)
  tab.press("enter")
  expect tab.is_visible("Round 2 of 12")
}

test "Enter that's pressed twice or held down doesn't skip the review" {
  tab = start_shift()
  enter(tab, glance(tab))
  tab.key_down("enter")
  wait(1s)
  tab.key_repeat("enter")
  tab.key_up("enter")
  expect tab.is_visible("2 of 2 tagged")
  tab.press("enter")
  expect tab.is_visible("2 runners, 3 digits")
}

test "the second half of a double tap doesn't skip the review, however long it rests there" {
  set_time_limit(120s)
  tab = start_on_phone(false)
  tab.resize(568, 320)
  for key in ["7", "Next bib"] { tab.tap(key) }
  check = tab.bounding_box("Check")
  tab.tap("Check")
  expect tab.bounding_box("Next").overlaps(check)
  wait(200ms)
  put_down(tab, "Next")
  wait(each(100ms, 250ms, 1s))
  tab.finger_up()
  expect tab.is_visible("0 of 2 tagged")

  wait(500ms)
  tab.tap("Next")
  expect tab.is_visible("Round 2 of 12")
}

test "no touch that begins in the first 0.4 s of a review or a result leaves it" {
  set_time_limit(120s)
  is_batch = each(false, true)
  (delay, rest) = each((0ms, 400ms), (390ms, 20ms))
  tab = start_on_phone(is_batch)
  if is_batch { tag_blindly(tab, 11) } else { enter(tab, ["7", ""]) }

  heading = tab.texts(css("hgroup"))
  (page, way_out) = (tab.bounding_box(css("html")), tab.bounding_box(css("main button")))
  wait(delay)
  tab.finger_down(css("html"), way_out.x + 20.0 - page.x, way_out.y + 20.0 - page.y)
  wait(rest)
  tab.finger_up()
  expect heading.size == 1 and tab.texts(css("hgroup")) == heading
}

test "a double press of Enter, or of a stand-in, doesn't skip a photo" {
  key = each("enter", "space", "+", "Hand in")
  tab = start_batch()
  tag_rightly(tab, 3)
  wait(5s)
  type_keys(tab, bibs_in_photo(tab).join(" "))
  for gap in [100ms, 500ms] {
    if key == "Hand in" { tab.click(key) } else { tab.press(key) }
    wait(gap)
    expect tab.is_visible("Photo 5 of 12") and slots(tab) == [""]
  }

  tab.press("enter")
  expect tab.is_visible("Photo 6 of 12")
  tag_rightly(tab, 7)
  expect figures(tab)[..2] == ["29 of 30", "0"]
}

test "nor does one that starts a batch, or ends a pause" {
  tab = open_tab("/")
  tab.press_in("Start a batch", "enter")
  tab.press("enter")
  wait(1s)
  press_all(tab, "escape enter enter 7")
  expect tab.is_visible("Photo 1 of 12") and slots(tab) == ["7"]
}

test "Enter doesn't leave the result" {
  tab = start_batch()
  tag_blindly(tab, 12)

  // All that changes is that the offer of another batch comes on.
  result = tab.screen().replace("[Start another batch, disabled]", "[Start another batch]")
  for _ in 0..2 {
    press_all(tab, "enter space + escape 7")
    wait(1s)
  }

  expect tab.screen() == result and tab.is_visible("That batch didn't pass.")
}

test "another batch is offered after 0.4 s, and has a result of its own" {
  tab = start_batch()
  for _ in 0..2 {
    tag_blindly(tab, 12)
    wait(390ms)
    expect tab.is_disabled("Start another batch")
    wait(10ms)
    expect figures(tab)[2] == "6.0 s" and not tab.is_focused("Start another batch")
    tab.press_in("My report", "tab")
    expect tab.is_focused("Start another batch")
    tab.press("enter")
    expect tab.is_visible("Photo 1 of 12")
  }

  tab.click("My report")
  expect tab.count(css(".batches tbody tr")) == 2
}

// Taps the middle of this part of the window, whatever is there now.
fn tap_at(tab: BrowserTab, place: BoundingBox) {
  page = tab.bounding_box(css("html"))
  (x, y) = (place.x + place.width / 2.0, place.y + place.height / 2.0)
  tab.finger_down(css("html"), x - page.x, y - page.y)
  tab.finger_up()
}

test "on a phone, a double tap and then Enter don't leave the result, and its offer does" {
  set_time_limit(120s)
  (width, height) = each((320, 560), (390, 800), (568, 320), (1280, 600))
  tab = open_on_phone(width, height)
  tab.tap("Start a batch")
  tag_blindly(tab, 11)
  wait(1s)
  enter(tab, ["", "", ""])
  hand_in = tab.bounding_box("Hand in")
  tap_at(tab, hand_in)
  wait(100ms)
  tap_at(tab, hand_in)
  wait(1s)
  tab.press("enter")
  expect tab.is_visible("That batch didn't pass.")

  // Even a slower double tap would miss it.
  offer = tab.bounding_box("Start another batch")
  expect offer.x + offer.width < hand_in.x
  tab.tap("Start another batch")
  expect tab.is_visible("Photo 1 of 12") and slots(tab) == [""]
  tab.tap("My report")
  expect tab.count(css(".batches tbody tr")) == 1
}
