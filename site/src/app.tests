import test_tabs { css, open_tab }
import ./tagger { bibs_in_photo, enter, glance, leave_review, start_shift }

with test_tabs

test "the first screen has a photo, in which a covered digit isn't drawn" {
  expect bibs_in_photo(open_tab("/")) == ["4821", "9?73", "3065"]
}

test "each example on the first screen is marked with the cause that it's there to show" {
  tab = open_tab("/")
  slips = ["eyes", "memory", "fingers", "cover"].map(
    cause => tab.texts(css("li.cause-{cause} .step.cause-{cause} .typed")).join("")
  )
  expect slips == ["3", "60", "5", "5"]
}
