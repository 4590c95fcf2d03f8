import test_tabs { css, open_tab, wait }
import ./support/reading { bibs_in_photo, figures, fits_across }
import ./support/saved { damaged_history, history_key }
import ./support/starting { start_shift }
import ./support/tagger { enter, glance, leave_review, play_cleanly }

with test_tabs

test "the first screen has a photo, in which a covered digit isn't drawn" {
  expect bibs_in_photo(open_tab("/")) == ["4821", "9?73", "3065"]
}

test "a crease and a pouch are drawn on the digits that count as obscured" {
  tab = open_tab("/")
  expect tab.count(css(".crease")) == 1
  expect tab.count(css(".lane:nth-child(1) .place:nth-child(2) .crease")) == 1
  expect tab.attribute(css(".pouch"), "transform")
    == tab.attribute(css(".lane:nth-child(3) .place:nth-child(3)"), "transform")
}

test "each example on the first screen is marked with the cause that it's there to show" {
  tab = open_tab("/")
  slips = ["eyes", "memory", "fingers", "cover"].map(
    cause => tab.texts(css("li.cause-{cause} .step.cause-{cause} .typed")).join("")
  )
  expect slips == ["3", "60", "5", "5"]
}

test "on a small phone, each screen fits and each photo is flashed in full view" {
  tab = open_tab("/")
  tab.resize(each(320, 340, 360), 560)
  expect fits_across(tab)
  tab.click("Start a shift")
  enter(tab, [glance(tab)[0], "1"])
  expect fits_across(tab)
  tab.scroll_by(css("html"), 0, 400)
  expect tab.bounding_box(css(".viewfinder")).y < 0.0
  leave_review(tab)
  _ = glance(tab)
  expect tab.bounding_box(css(".photo")).y >= 0.0
  tab.click("My report")
  expect fits_across(tab)
}

test "the masthead fits the narrowest phone" {
  tab = open_tab("/")
  tab.resize(320, 560)
  expect fits_across(tab)
}

test "Enter works the masthead's buttons during a round, and the round that's left doesn't count" {
  tab = start_shift()
  _ = glance(tab)
  tab.press_in("My report", "enter")
  wait(1m)
  expect tab.is_visible("Nothing to report yet")
}

test "of the rounds that are played in two tabs at once, only the first is kept" {
  (one, other) = (start_shift(), start_shift())
  (bibs, other_bibs) = (glance(one), bibs_in_photo(other))
  enter(one, bibs)
  enter(other, other_bibs)
  one.click("My report")
  expect figures(one)[0] == "2 of 2"
}

test "a shift goes on when the browser has no room to save it" {
  tab = open_tab("/")
  tab.set_storage_full(true)
  tab.click("Start a shift")
  play_cleanly(tab, 2)
  expect tab.is_visible("Round 3 of 12")
}

test "a saved history that's damaged gives a fresh start" {
  tab = open_tab("/")
  tab.store(:local, history_key, damaged_history)
  tab.reload()
  tab.click("Start a shift")
  expect tab.is_visible("2 runners, 3 digits")
}

test "nothing that's done at random makes the page panic" {
  set_time_limit(120s)
  start_shift().run_random_steps(60)
}
