// How the bibs in a photo are drawn: their digits, tilt and wear.
import test_tabs { BoundingBox, BrowserTab, css, open_tab }
import ./support/reading { is_inside }
import ./support/saved { hardest_rung, save_rung }
import ./support/starting { start_at_rung, start_shift }
import ./support/tagger { enter, glance, play_cleanly }

with test_tabs

fn tilts(tab: BrowserTab) -> List<Text> {
  List.filled_by(tab.count(css(".bib")), lane => {
    tab.attribute(css(".lane:nth-child({lane + 1}) .bib"), "transform") else "none"
  })
}

test "each bib is drawn at its own tilt" {
  expect tilts(open_tab("/")) == ["rotate(-9)", "rotate(6)", "rotate(12)"]
}

test "a flashed photo's bibs are tilted" {
  tab = start_shift()
  _ = glance(tab)
  expect tilts(tab) == ["rotate(1)", "rotate(11)"]
}

test "the first photo reads as 420 and 286, with the last digit of each creased" {
  tab = start_shift()
  expect glance(tab) == ["420", "286"] and tab.count(css(".place:nth-child(3) .crease")) == 2
}

test "each digit, creased or not, is marked right when it's read by its shape" {
  set_time_limit(120s)
  tab = start_shift()
  var seen = Set<(Char, Bool)>()
  for _ in 0..100 {
    bibs = glance(tab)
    for lane, bib in bibs {
      for at, key in bib.chars.list() {
        crease = css(".lane:nth-child({lane + 1}) .place:nth-child({at + 1}) .crease")
        if key != '?' { seen.add((key, tab.count(crease) == 1)) }
      }
    }

    enter(tab, bibs)
    expect tab.count(css(".tagged")) == bibs.size
    if seen.size == 20 { break }

    // The next photo is always the first of a shift, and the most crowded.
    save_rung(tab, hardest_rung)
    tab.click("Bib Numbers at a Glance")
    tab.click("Start a shift")
  }

  expect seen.size == 20
}

test "a cover is solid while the photo is flashed, and can be seen through once it's marked" {
  tab = start_shift()
  play_cleanly(tab, 1)
  expect glance(tab) == ["?49", "427"]
  cover = css(".lane:nth-child(1) .place:nth-child(1) .covering")
  expect tab.count(css(".covering")) == 1 and tab.attribute(cover, "opacity") == "1"
  enter(tab, ["?49", "427"])
  expect tab.attribute(cover, "opacity") == "0.4"
}

fn middle(box: BoundingBox) -> F64 { box.x + box.width / 2.0 }

test "each bib is in full view, with its digits on the paper and in reading order" {
  set_time_limit(120s)
  tab = start_at_rung(each(3, 6, hardest_rung))
  tab.resize(each(1280, 360), 800)
  _ = glance(tab)

  papers = tab.bounding_boxes(css(".paper"))
  for lane, paper in papers {
    expect is_inside(paper, tab.bounding_box(css(".photo")))
    expect papers.count(other => other.overlaps(paper)) == 1
    digits = tab.bounding_boxes(css(".lane:nth-child({lane + 1}) .digit"))
    expect digits.all(digit => is_inside(digit, paper))
    for at in 1..digits.size { expect middle(digits[at - 1]) < middle(digits[at]) }
  }
}

test "a pouch reaches both of the digits that count as obscured" {
  tab = open_tab("/")
  pouch = tab.bounding_box(css(".pouch rect"))
  digits = tab.bounding_boxes(css(".lane:nth-child(3) .digit"))
  expect digits.map(digit => pouch.x < middle(digit) < pouch.x + pouch.width)
    == [false, false, true, true]
}
