// Opens the page at the place where a test begins.
import test_tabs { BrowserTab, open_blank_tab, open_tab, wait }
import ../../rules/history { rounds_of }
import ../../rules/outcome { Outcome }
import ../../rules/round_kind { RoundKind }
import ./saved { save_rounds, save_rung }
import ./tagger { enter, glance, tag_blindly, tag_rightly }

pub fn start_shift() -> BrowserTab {
  tab = open_tab("/")
  tab.click("Start a shift")
  tab
}

// Random numbers are the same in every test, and so is the first photo.
pub fn tag_first_photo(entries: [Text]) -> BrowserTab {
  tab = start_shift()
  expect glance(tab) == ["420", "286"]
  enter(tab, entries)
  tab
}

pub fn start_batch() -> BrowserTab {
  tab = open_tab("/")
  tab.click("Start a batch")
  tab
}

// Opens the first screen as if these rounds had been played.
pub fn open_after(rounds: [Outcome]) -> BrowserTab {
  tab = open_tab("/")
  save_rounds(tab, rounds)
  tab
}

// Starts the round that comes after these.
pub fn start_after(rounds: [Outcome]) -> BrowserTab {
  tab = open_after(rounds)
  tab.click(if rounds.size % 12 == 0 { "Start a shift" } else { "Carry on with the shift" })
  tab
}

// Starts round 3, after two clean photos.
pub fn start_copying() -> BrowserTab { start_after(rounds_of(2)) }

// Starts the first round of this kind, and waits until its entries are on show.
pub fn start_typing(kind: RoundKind) -> BrowserTab {
  tab = if kind == :copying { start_copying() } else { start_shift() }
  wait(10s)
  tab
}

pub fn start_at_rung(rung: Int) -> BrowserTab {
  tab = open_tab("/")
  save_rung(tab, rung)
  tab.click("Start a shift")
  tab
}

pub fn report_after(rounds: [Outcome]) -> BrowserTab {
  tab = open_after(rounds)
  tab.click("My report")
  tab
}

// Opens the first screen on a touch screen.
pub fn open_on_phone(width: Int = 390, height: Int = 800) -> BrowserTab {
  tab = open_blank_tab()
  tab.add_touch_screen()
  tab.resize(width, height)
  tab.visit("/")
  tab
}

// Goes on to a photo of two runners there, in a batch or in the drill.
pub fn start_on_phone(is_batch: Bool) -> BrowserTab {
  tab = open_on_phone()
  tab.tap(if is_batch { "Start a batch" } else { "Start a shift" })
  if is_batch { tag_blindly(tab, 1) }
  wait(1s)
  tab
}

// Plays a batch as far as photo 4, with one photo right, one empty and one wrong.
pub fn start_mixed_batch() -> BrowserTab {
  tab = start_batch()
  tag_rightly(tab, 1)
  tag_blindly(tab, 1)
  tag_blindly(tab, 1, "1")
  tab
}
