// Plays the page as a tagger would.
import test_tabs { BrowserTab, css, wait }
import ./reading { batch_rows, bibs_in_photo, numbers_to_copy, shows_photo }

// Waits for the photo that's coming, and reads it.
pub fn glance(tab: BrowserTab) -> List<Text> {
  wait(910ms)
  expect shows_photo(tab)
  bibs_in_photo(tab)
}

pub fn type_keys(tab: BrowserTab, keys: Str) {
  for key in keys.chars { tab.press("{key}") }
}

// Presses each key that's named, as in "4 shift+tab enter".
pub fn press_all(tab: BrowserTab, keys: Str) {
  for key in keys.words() { tab.press(key) }
}

pub fn put_down(tab: BrowserTab, key: Str, finger: Int = 1) {
  tab.finger_down(key, 20.0, 20.0, finger: finger)
}

// Types each entry, and presses Enter after it.
pub fn enter(tab: BrowserTab, entries: [Text]) {
  for entry in entries {
    type_keys(tab, entry)
    tab.press("enter")
  }
}

pub fn leave_review(tab: BrowserTab) {
  wait(500ms)
  tab.press("enter")
}

// Plays this many rounds without a slip, and leaves each one's review.
pub fn play_cleanly(tab: BrowserTab, rounds: Int) {
  for _ in 0..rounds {
    enter(tab, if numbers_to_copy(tab).is_empty() { glance(tab) } else { numbers_to_copy(tab) })
    leave_review(tab)
  }
}

// Tags this many of a batch's photos rightly, and takes this long over each.
pub fn tag_rightly(tab: BrowserTab, photos: Int, time: Duration = 5s) {
  for _ in 0..photos {
    wait(time)
    enter(tab, bibs_in_photo(tab))
  }
}

// Hands in this many of a batch's photos with the same entry for every runner, after 0.5 s each.
pub fn tag_blindly(tab: BrowserTab, photos: Int, entry: Str = "") {
  for _ in 0..photos {
    wait(500ms)
    enter(tab, List.filled(tab.count(css(".slot")), Text(entry)))
  }
}

// Goes to the report, and reads its list of batches.
pub fn batches_in_report(tab: BrowserTab) -> List<Text> {
  tab.click("My report")
  batch_rows(tab)
}
