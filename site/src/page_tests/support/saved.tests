// Writes and reads what the page keeps in the browser. The page hears a write as another tab's.
import json
import test_tabs { BrowserTab }
import ../../rules/batch_log { log_of }
import ../../rules/history { History, history_of }
import ../../rules/outcome { Outcome }
import ../../rules/score { Score }

pub const history_key = "bib-numbers-at-a-glance"
pub const batches_key = "bib-numbers-at-a-glance-batches"

// There's no such rung.
pub const damaged_history = `{"level":{"rung":99}}`

pub fn save_rounds(tab: BrowserTab, rounds: [Outcome], is_heard: Bool = true) {
  tab.store(:local, history_key, json.encode(history_of(rounds)), is_heard: is_heard)
}

// This has four runners with five digits each.
pub const hardest_rung = 9

// Saves a level with no shifts, so the next round is a photo.
pub fn save_rung(tab: BrowserTab, rung: Int) {
  tab.store(:local, history_key, "\{\"level\":\{\"rung\":{rung}}}")
}

pub fn save_scores(tab: BrowserTab, scores: [Score], is_heard: Bool = true) {
  tab.store(:local, batches_key, json.encode(log_of(scores)), is_heard: is_heard)
}

pub fn saved_text(tab: BrowserTab) -> Text { tab.stored(:local, history_key) else "" }

pub fn saved_rounds(tab: BrowserTab) -> List<Outcome> {
  json.decode<History>(saved_text(tab)).rounds()
}
