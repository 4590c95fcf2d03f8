import test_tabs { BrowserTab, css }
import ../tagger { tag_first_photo }

with test_tabs

fn row(tab: BrowserTab, name: Str) -> Text { tab.texts(css(".verdict .{name}")).join(" ") }

test "each entry is lined up under its own bib, and its slips are explained" {
  tab = tag_first_photo(["236", "402"])
  expect row(tab, "shown") == "4 20 2 8 6"
  expect row(tab, "typed") == "4 02 2 3 6"
  expect tab.texts(css(".cause-eyes .typed")) == ["3"]
  expect tab.texts(css(".remark"))
    == ["Forgotten. 20 became 02: the order was swapped.", "Misseen. 8 looks like 3."]
  expect tab.is_visible("0 of 2 tagged") and tab.is_visible("3 of 6 points")
}

test "an entry that's like no bib is listed apart" {
  tab = tag_first_photo(["777", "420"])
  expect row(tab, "typed") == "4 2 0 – – –"
  expect tab.count(css(".tagged")) == 1
  expect tab.is_visible("Matched to no bib: 777")
}
