// A saved history that can't be read gives a fresh start, and she's told so.
import json
import test_tabs { BrowserTab, css, open_tab }
import ./rules/history { History }
import ./rules/notation { round_of }
import ./tagger { enter, glance, history_key, start_shift }

with test_tabs

const notice = "Your saved shifts couldn't be read, so the drill is starting afresh."

fn open_with(saved: Str) -> BrowserTab {
  tab = open_tab("/")
  tab.store(:local, history_key, saved)
  tab.reload()
  tab
}

// Whether the first screen has the notice, and whether the report has.
fn notices(tab: BrowserTab) -> (Bool, Bool) {
  tab.click("Bib Numbers at a Glance")
  on_first_screen = tab.is_visible(notice)
  tab.click("My report")
  (on_first_screen, tab.is_visible(notice))
}

test "the first screen and the report say so until a round is handed in" {
  tab = open_with(`{"level":{"rung":99}}`)
  expect notices(tab) == (true, true)
  tab.click("Start a shift")
  expect notices(tab) == (true, true)
  tab.click("Start a shift")
  enter(tab, glance(tab))
  expect notices(tab) == (false, false)
  tab.reload()
  expect notices(tab) == (false, false)
}

test "on a first visit, neither says so" { expect notices(open_tab("/")) == (false, false) }

type Damage = cut_short | drop_byte | insert_nines

test "however a history is damaged, she's told just when it can't be read" (
  damage: Damage,
  place: u16,
) {
  var history = History()
  history.add(round_of("4~821 9?73", "4321 9573"))
  text = json.encode(history)
  at = Int(place) % text.size
  saved = match damage {
    :cut_short => "{text[..at]}"
    :drop_byte => "{text[..at]}{text[at + 1..]}"
    :insert_nines => "{text[..at]}99{text[at..]}"
  }

  is_lost = json.try_decode<History>(saved) is none
  tab = open_with(saved)
  expect notices(tab) == (is_lost, is_lost)
  if is_lost { expect tab.is_visible("Nothing to report yet") }
}

test "the notice stays while the new history can't be saved" {
  tab = open_with(`{"level":{"rung":99}}`)
  tab.set_storage_full(true)
  tab.click("Start a shift")
  enter(tab, glance(tab))
  expect notices(tab) == (true, true) and tab.is_visible("Shift 1 so far")
}

test "a round that's open doesn't silently replace what another tab has saved and it can't read" {
  tab = start_shift()
  bibs = glance(tab)
  tab.store(:local, history_key, `{"level":{"rung":99}}`, is_heard: each(true, false))
  enter(tab, bibs)
  expect tab.is_visible("That round didn't count")
  expect tab.stored(:local, history_key) == `{"level":{"rung":99}}`
  expect notices(tab) == (true, true)
}
