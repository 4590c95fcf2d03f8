// What fits in a small window. test/layout.mjs tries more windows, and large text.
import test_tabs { BoundingBox, css, open_tab, wait }
import ../rules/round_kind { RoundKind }
import ../rules/score { score_of }
import ./support/reading { fits_across, is_inside, slots }
import ./support/saved { hardest_rung, save_scores }
import ./support/starting { start_at_rung, start_batch, start_typing }
import ./support/tagger { batches_in_report, enter, glance, leave_review, tag_blindly, type_keys }

with test_tabs

test "on a small phone, each screen fits and each photo is flashed in full view" {
  tab = open_tab("/")
  tab.resize(each(320, 340, 360), 560)
  expect fits_across(tab)
  tab.click("Start a shift")
  enter(tab, [glance(tab)[0], "1"])
  expect fits_across(tab)
  tab.scroll_by(css("html"), 0, 400)
  expect tab.bounding_box(css(".viewfinder")).y < 0.0
  leave_review(tab)
  _ = glance(tab)
  expect tab.bounding_box(css(".photo")).y >= 0.0
  tab.click("My report")
  expect fits_across(tab)
}

test "the masthead fits the narrowest phone" {
  tab = open_tab("/")
  tab.resize(320, 560)
  expect fits_across(tab)
}

test "an entry holds ten keys, which all stay in view, and so does their lineup" {
  set_time_limit(120s)
  (width, height) = each((320, 560), (568, 320), (1280, 600))
  tab = start_typing(each(RoundKind.photo, :copying))
  tab.resize(width, height)
  type_keys(tab, "420??????12")
  expect slots(tab)[0] == "420??????1"
  expect not tab.overflows_horizontally(css(".slot[aria-current]"))

  enter(tab, List.filled(slots(tab).size, Text("7")))
  expect tab.count(css(".review")) == 1 and fits_across(tab)
}

test "the keypad stays under her thumb when the photo gives way to its entries" {
  set_time_limit(120s)
  (width, height) = each((320, 560), (390, 800), (480, 320), (320, 200))
  tab = start_at_rung(hardest_rung)
  tab.resize(width, height)
  wait(1s)
  keypad = tab.bounding_box(css(".keypad"))
  tab.press("7")
  expect tab.count(css(".slot")) == 4 and tab.bounding_box(css(".keypad")) == keypad
}

test "on a phone, either way up, the bibs, the entries and the keypad are all in view at once" {
  set_time_limit(120s)
  (width, height) = each((320, 560), (375, 550), (568, 320), (844, 340), (768, 960), (1280, 600))
  window = BoundingBox { x: 0.0, y: 0.0, width: F64(width), height: F64(height) }
  tab = open_tab("/")
  tab.resize(width, height)
  tab.click("Start a batch")
  keypad = tab.bounding_box(css(".keypad"))
  for _ in 0..4 {
    type_keys(tab, "8888888888")
    photo = tab.bounding_box(css(".photo"))
    expect tab.bounding_boxes(css(".bib")).all(bib => is_inside(bib, photo))
    expect tab.bounding_boxes(css(".photo, .slot, .keypad")).all(part => is_inside(part, window))
    expect not tab.bounding_boxes(css(".slot, .keypad")).any(part => part.overlaps(photo))
    expect not tab.overflows_horizontally(css(".slot[aria-current]"))
    expect tab.bounding_box(css(".keypad")) == keypad
    tag_blindly(tab, 1)
  }
}

test "the longest result fits the narrowest phone, and opens at its top" {
  set_time_limit(120s)
  tab = start_batch()
  tab.resize(320, 560)
  tag_blindly(tab, 11, "1111111111")
  tab.scroll_by(css("html"), 0, 60)
  tag_blindly(tab, 1, "1111111111")
  expect tab.count(css(".photo")) == 12 and fits_across(tab)
  expect tab.bounding_box(css(".masthead")).y == 0.0
}

test "a full list of batches fits the narrowest phone" {
  tab = open_tab("/")
  tab.resize(320, 560)
  save_scores(tab, List.filled(20, score_of(30, 0, 4.8s)))
  expect batches_in_report(tab).size == 20 and fits_across(tab)
}
