// What a finished batch shows.
import test_tabs { css, wait }
import ./support/reading { bibs_in_photo, figures }
import ./support/starting { start_batch }
import ./support/tagger { enter, tag_blindly, tag_rightly }

with test_tabs

test "a photo with an untagged bib is shown again, with its answers and her entries" {
  tab = start_batch()
  tag_rightly(tab, 3)
  expect bibs_in_photo(tab) == ["454", "213", "525", "321"]
  wait(5s)
  enter(tab, ["5?5", "213", "??", "455"])
  tag_rightly(tab, 8)

  expect tab.texts(css("hgroup > *"))
    == ["That batch didn't pass.", "You made 1 wrong tag, and a pass has none."]
  expect figures(tab) == ["27 of 30", "1", "60.0 s", "1,620"]
  expect tab.texts(css("h3")) == ["Photo 4"] and bibs_in_photo(tab) == ["454", "213", "525", "321"]
  expect tab.texts(css(".answers dd"))
    == ["454 Untagged", "213 Tagged", "525 Untagged", "321 Untagged"]
  expect tab.texts(css(".entries dd")) == ["5?5 Safe", "213 Safe", "?? Empty", "455 Wrong tag"]
}

test "a batch that passes still shows the photos that she left empty" {
  tab = start_batch()
  tag_blindly(tab, 2)
  tag_rightly(tab, 10)
  expect tab.is_visible("That batch passed.")
  expect figures(tab) == ["27 of 30", "0", "51.0 s", "1,905"]
  expect tab.texts(css("h3")) == ["Photo 1", "Photo 2"]
  expect tab.texts(css(".entries dd")) == ["Empty", "Empty", "Empty"]
}

test "each guess at a cover is a wrong tag" {
  tab = start_batch()
  var covers = 0
  for _ in 0..12 {
    bibs = bibs_in_photo(tab)
    covers += bibs.count(bib => bib.has('?'))
    wait(5s)
    enter(tab, bibs.map(bib => bib.replace("?", "0")))
  }

  expect covers > 0 and figures(tab)[..2] == ["{30 - covers} of 30", "{covers}"]
}
