// What fits in a small window. test/real_browser.mjs tries more windows, and large text.
import test_tabs { css, open_tab }
import ../rules/marking { RoundKind }
import ./support/reading { fits_across, slots }
import ./support/starting { start_typing }
import ./support/tagger { enter, glance, leave_review, type_keys }

with test_tabs

test "on a small phone, each screen fits and each photo is flashed in full view" {
  tab = open_tab("/")
  tab.resize(each(320, 340, 360), 560)
  expect fits_across(tab)
  tab.click("Start a shift")
  enter(tab, [glance(tab)[0], "1"])
  expect fits_across(tab)
  tab.scroll_by(css("html"), 0, 400)
  expect tab.bounding_box(css(".viewfinder")).y < 0.0
  leave_review(tab)
  _ = glance(tab)
  expect tab.bounding_box(css(".photo")).y >= 0.0
  tab.click("My report")
  expect fits_across(tab)
}

test "the masthead fits the narrowest phone" {
  tab = open_tab("/")
  tab.resize(320, 560)
  expect fits_across(tab)
}

test "an entry holds ten keys, which all stay in view, and so does their lineup" {
  set_time_limit(120s)
  (width, height) = each((320, 560), (568, 320), (1280, 600))
  tab = start_typing(each(RoundKind.photo, :copying))
  tab.resize(width, height)
  type_keys(tab, "420??????12")
  expect slots(tab)[0] == "420??????1"
  expect not tab.overflows_horizontally(css(".slot[aria-current]"))

  enter(tab, List.filled(slots(tab).size, Text("7")))
  expect tab.count(css(".review")) == 1 and fits_across(tab)
}
