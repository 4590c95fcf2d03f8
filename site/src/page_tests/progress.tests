// The marks that show how far a shift or a batch has got.
import test_tabs { css }
import ./support/starting { start_mixed_batch, tag_first_photo }

with test_tabs

test "the marks of progress show a round with no tags, and which rounds are for copying" {
  tab = tag_first_photo(["777", "777"])
  expect tab.count(css(".pip.none:nth-child(1)")) == 1
  expect tab.count(css(".pip.copying")) == 2
  expect tab.count(css(".pip.copying:nth-child(3), .pip.copying:nth-child(9)")) == 2
}

test "a batch's marks show which photos are done, and not how they went" {
  tab = start_mixed_batch()
  expect tab.is_visible("Photo 4 of 12") and tab.count(css(".pip")) == 12
  classes =
    List.filled_by(12, at => tab.attribute(css(".pip:nth-child({at + 1})"), "class") else "")
  expect classes == List.filled(3, Text("pip done")) + ["pip current"] + List.filled(8, Text("pip"))
}
