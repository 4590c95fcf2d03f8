import test_tabs { BrowserTab, css, open_tab }
import ../tagger { enter, glance, play_cleanly, start_shift }

with test_tabs

fn tilts(tab: BrowserTab) -> List<Text> {
  List.filled_by(tab.count(css(".bib")), lane => {
    tab.attribute(css(".lane:nth-child({lane + 1}) .bib"), "transform") else "none"
  })
}

test "each bib is drawn at its own tilt" {
  expect tilts(open_tab("/")) == ["rotate(-9)", "rotate(6)", "rotate(12)"]
}

test "a flashed photo's bibs are tilted" {
  tab = start_shift()
  _ = glance(tab)
  expect tilts(tab) == ["rotate(1)", "rotate(11)"]
}

test "a cover is solid while the photo is flashed, and can be seen through once it's marked" {
  tab = start_shift()
  play_cleanly(tab, 1)
  expect glance(tab) == ["?49", "427"]
  cover = css(".lane:nth-child(1) .place:nth-child(1) .covering")
  expect tab.count(css(".covering")) == 1 and tab.attribute(cover, "opacity") == "1"
  enter(tab, ["?49", "427"])
  expect tab.attribute(cover, "opacity") == "0.4"
}
