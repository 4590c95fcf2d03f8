// The marks that show how far a shift or a batch has got.
import test_tabs { css }
import ./support/tagger { tag_first_photo }

with test_tabs

test "the marks of progress show a round with no tags, and which rounds are for copying" {
  tab = tag_first_photo(["777", "777"])
  expect tab.count(css(".pip.none:nth-child(1)")) == 1
  expect tab.count(css(".pip.copying")) == 2
  expect tab.count(css(".pip.copying:nth-child(3), .pip.copying:nth-child(9)")) == 2
}
