// Storage that's damaged, full or from an older version. What can't be read gives a fresh start,
// and she's told so.
import json
import test_tabs { BrowserTab, open_tab }
import ../rules/history { History, Shift, history_of, rounds_of }
import ../rules/notation { round_of }
import ./support/saved { batches_key, damaged_history, history_key, saved_text }
import ./support/starting { open_after, start_batch, start_shift }
import ./support/tagger { batches_in_report, enter, glance, play_cleanly, tag_blindly }

with test_tabs

const notice = "Your saved shifts couldn't be read, so the drill is starting afresh."
const batches_notice = "Your saved batches couldn't be read, so their list is starting afresh."

fn open_with(saved: Str) -> BrowserTab {
  tab = open_tab("/")
  tab.store(:local, history_key, saved)
  tab.reload()
  tab
}

// Whether the first screen has the notice, and whether the report has.
fn notices(tab: BrowserTab, words: Str = notice) -> (Bool, Bool) {
  tab.click("Bib Numbers at a Glance")
  on_first_screen = tab.is_visible(words)
  tab.click("My report")
  (on_first_screen, tab.is_visible(words))
}

test "a saved history that's damaged gives a fresh start" {
  tab = open_tab("/")
  tab.store(:local, history_key, damaged_history)
  tab.reload()
  tab.click("Start a shift")
  expect tab.is_visible("2 runners, 3 digits")
}

test "the first screen and the report say so until a round is handed in" {
  tab = open_with(damaged_history)
  expect notices(tab) == (true, true)
  tab.click("Start a shift")
  expect notices(tab) == (true, true)
  tab.click("Start a shift")
  enter(tab, glance(tab))
  expect notices(tab) == (false, false)
  tab.reload()
  expect notices(tab) == (false, false)
}

test "on a first visit, neither says so" { expect notices(open_tab("/")) == (false, false) }

type Damage = cut_short | drop_byte | insert_nines

test "however a history is damaged, she's told just when it can't be read" (
  damage: Damage,
  place: u16,
) {
  text = json.encode(history_of([round_of("4~821 9?73", "4321 9573")]))
  at = Int(place) % text.size
  saved = match damage {
    :cut_short => "{text[..at]}"
    :drop_byte => "{text[..at]}{text[at + 1..]}"
    :insert_nines => "{text[..at]}99{text[at..]}"
  }

  is_lost = json.try_decode<History>(saved) is none
  tab = open_with(saved)
  expect notices(tab) == (is_lost, is_lost)
  if is_lost { expect tab.is_visible("Nothing to report yet") }
}

test "the notice stays while the new history can't be saved" {
  tab = open_with(damaged_history)
  tab.set_storage_full(true)
  tab.click("Start a shift")
  enter(tab, glance(tab))
  expect notices(tab) == (true, true) and tab.is_visible("Shift 1 so far")
}

test "a round that's open doesn't silently replace what another tab has saved and it can't read" {
  tab = start_shift()
  bibs = glance(tab)
  tab.store(:local, history_key, damaged_history, is_heard: each(true, false))
  enter(tab, bibs)
  expect tab.is_visible("That round didn't count")
  expect saved_text(tab) == damaged_history
  expect notices(tab) == (true, true)
}

test "batches that can't be read are announced until one is finished, and spare her shifts" {
  tab = open_after(rounds_of(1))
  expect notices(tab, batches_notice) == (false, false)
  tab.store(
    :local,
    batches_key,
    each(
      `{"scores":[{"tagged":30,`,
      `{"scores":[{"tagged":31,"wrong_tags":0,"microseconds":60000000}]}`,
      `{"scores":[{"tagged":30,"wrong_tags":0,"microseconds":0}]}`,
    ),
  )
  tab.reload()
  expect notices(tab, batches_notice) == (true, true) and notices(tab) == (false, false)
  expect tab.is_visible("Shift 1 so far")
  tab.click("Start a batch")
  tag_blindly(tab, 12)
  expect notices(tab, batches_notice) == (false, false) and tab.is_visible("Batch 1")
}

test "shifts that can't be read spare her batches, and a batch doesn't replace them" {
  tab = open_with(damaged_history)
  tab.store(
    :local,
    batches_key,
    `{"scores":[{"tagged":30,"wrong_tags":0,"microseconds":60000000}]}`,
  )
  tab.click("Start a batch")
  tag_blindly(tab, 12)
  expect notices(tab) == (true, true) and tab.is_visible("Batch 2") and tab.is_visible("1,800")
  expect saved_text(tab) == damaged_history
}

test "a shift goes on when the browser has no room to save it" {
  tab = open_tab("/")
  tab.set_storage_full(true)
  tab.click("Start a shift")
  play_cleanly(tab, 2)
  expect tab.is_visible("Round 3 of 12")
}

test "a batch gets its result when the browser has no room to save it" {
  tab = start_batch()
  tab.set_storage_full(true)
  tag_blindly(tab, 12)
  expect tab.is_visible("That batch didn't pass.") and batches_in_report(tab).size == 1
}

test "a shift that an older version left without its copying round can still be played on" {
  // Round 3 is a photo on purpose. `History.add` rules that out, so the shift is written as text.
  shift = Shift { number: 1, rounds: List.filled(3, round_of("482", "482")) }
  tab = open_tab("/")
  tab.store(:local, history_key, "\{\"shifts\":[{json.encode(shift)}]}")
  tab.click("Carry on with the shift")
  enter(tab, glance(tab))
  expect tab.is_visible("Round 4 of 12") and tab.is_visible("2 of 2 tagged")
}
