// Opens the page at the place where a test begins.
import test_tabs { BrowserTab, open_tab, wait }
import ../../rules/history { rounds_of }
import ../../rules/marking { RoundKind }
import ../../rules/outcome { Outcome }
import ./saved { save_rounds, save_rung }

pub fn start_shift() -> BrowserTab {
  tab = open_tab("/")
  tab.click("Start a shift")
  tab
}

pub fn start_batch() -> BrowserTab {
  tab = open_tab("/")
  tab.click("Start a batch")
  tab
}

// Opens the first screen as if these rounds had been played.
pub fn open_after(rounds: [Outcome]) -> BrowserTab {
  tab = open_tab("/")
  save_rounds(tab, rounds)
  tab
}

// Starts the round that comes after these.
pub fn start_after(rounds: [Outcome]) -> BrowserTab {
  tab = open_after(rounds)
  tab.click(if rounds.size % 12 == 0 { "Start a shift" } else { "Carry on with the shift" })
  tab
}

// Starts round 3, after two clean photos.
pub fn start_copying() -> BrowserTab { start_after(rounds_of(2)) }

// Starts the first round of this kind, and waits until its entries are on show.
pub fn start_typing(kind: RoundKind) -> BrowserTab {
  tab = if kind == :copying { start_copying() } else { start_shift() }
  wait(10s)
  tab
}

pub fn start_at_rung(rung: Int) -> BrowserTab {
  tab = open_tab("/")
  save_rung(tab, rung)
  tab.click("Start a shift")
  tab
}

pub fn report_after(rounds: [Outcome]) -> BrowserTab {
  tab = open_after(rounds)
  tab.click("My report")
  tab
}
