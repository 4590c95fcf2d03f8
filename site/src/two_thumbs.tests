// Tapping the screen's keypad, where one thumb may go down before the other is up.
import test_tabs { BrowserTab, css, open_blank_tab, wait }
import ./tagger { tag_blindly }

with test_tabs

// Opens a photo of two runners on a phone, in a batch or in the drill.
fn open_on_phone(is_batch: Bool) -> BrowserTab {
  tab = open_blank_tab()
  tab.add_touch_screen()
  tab.resize(390, 800)
  tab.visit("/")
  tab.tap(if is_batch { "Start a batch" } else { "Start a shift" })
  if is_batch { tag_blindly(tab, 1) }
  wait(1s)
  tab
}

fn slots(tab: BrowserTab) -> List<Text> { tab.texts(css(".slot")) }

fn put_down(tab: BrowserTab, key: Str, finger: Int = 1) {
  tab.finger_down(key, 20.0, 20.0, finger: finger)
}

// In "+7 +2 -7 -2", the 7 and the 2 go down, and then come up.
fn play(tab: BrowserTab, moves: Str) {
  for move in moves.words() {
    key = move[1..]
    finger = key.to_int() else panic("each digit has its own finger")
    if move[0] == '+' { put_down(tab, key, finger) } else { tab.finger_up(finger: finger) }
  }
}

test "taps that overlap are typed in the order that they went down" {
  set_time_limit(120s)
  tab = open_on_phone(each(false, true))
  play(tab, each("+7 -7 +2 +8 -2 -8", "+7 -7 +2 +8 -8 -2", "+7 +2 -7 +8 -2 -8"))
  expect slots(tab) == ["728", ""]
}

test "a mouse presses each key once" {
  tab = open_on_phone(each(false, true))
  for key in ["7", "2", "8"] { tab.click(key) }
  expect slots(tab) == ["728", ""]
}

test "Enter can overlap a digit, and the review stays however long her thumb rests on Check" {
  set_time_limit(120s)
  tab = open_on_phone(false)
  play(tab, "+7 -7 +2 -2 +8")
  put_down(tab, "Next bib")
  tab.finger_up()
  play(tab, "-8 +6 -6")
  expect slots(tab) == ["728", "6"]

  put_down(tab, "Check")
  wait(each(0s, 450ms, 5s))
  tab.finger_up()
  wait(1s)
  expect tab.is_visible("0 of 2 tagged")
}
