// The first screen's photo and examples.
import test_tabs { css, open_tab }
import ./support/reading { bibs_in_photo }

with test_tabs

test "the first screen has a photo, in which a covered digit isn't drawn" {
  expect bibs_in_photo(open_tab("/")) == ["4821", "9?73", "3065"]
}

test "a crease and a pouch are drawn on the digits that count as obscured" {
  tab = open_tab("/")
  expect tab.count(css(".crease")) == 1
  expect tab.count(css(".lane:nth-child(1) .place:nth-child(2) .crease")) == 1
  expect tab.attribute(css(".pouch"), "transform")
    == tab.attribute(css(".lane:nth-child(3) .place:nth-child(3)"), "transform")
}

test "each example on the first screen is marked with the cause that it's there to show" {
  tab = open_tab("/")
  slips = ["eyes", "memory", "fingers", "cover"].map(
    cause => tab.texts(css("li.cause-{cause} .step.cause-{cause} .typed")).join("")
  )
  expect slips == ["3", "60", "5", "5"]
}
