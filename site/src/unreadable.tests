// A saved history that can't be read gives a fresh start, and she's told so.
import test_tabs { BrowserTab, css, open_tab }
import ./tagger { enter, glance, history_key }

with test_tabs

const notice = "Your saved shifts couldn't be read, so the drill is starting afresh."

fn open_with(saved: Str) -> BrowserTab {
  tab = open_tab("/")
  tab.store(:local, history_key, saved)
  tab.reload()
  tab
}

// Whether the first screen has the notice, and whether the report has.
fn notices(tab: BrowserTab) -> (Bool, Bool) {
  tab.click("Bib Numbers at a Glance")
  on_first_screen = tab.is_visible(notice)
  tab.click("My report")
  (on_first_screen, tab.is_visible(notice))
}

test "the first screen and the report say so until a round is handed in" {
  tab = open_with(`{"level":{"rung":99}}`)
  expect notices(tab) == (true, true)
  tab.click("Start a shift")
  expect notices(tab) == (true, true)
  tab.click("Start a shift")
  enter(tab, glance(tab))
  expect notices(tab) == (false, false)
  tab.reload()
  expect notices(tab) == (false, false)
}

test "on a first visit, neither says so" { expect notices(open_tab("/")) == (false, false) }
