import test_tabs { open_tab }
import ./tagger { bibs_in_photo }

with test_tabs

test "the first screen has a photo, in which a covered digit isn't drawn" {
  expect bibs_in_photo(open_tab("/")) == ["4821", "9?73", "3065"]
}
