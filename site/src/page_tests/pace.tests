// The pace of a copying round, as the page times it and shows it.
import test_tabs { BrowserTab, css, open_tab, wait }
import ./support/reading { figures, marks, numbers_to_copy }
import ./support/saved { history_key, saved_rounds }
import ./support/starting { start_copying }
import ./support/tagger { leave_review, play_cleanly, type_keys }

with test_tabs

// Waits 0.25 s after each digit, or a minute after the one at `stop_at`, and never after Enter.
fn copy_evenly(tab: BrowserTab, entries: [Text], stop_at: Int? = none) {
  var typed = 0
  for entry in entries {
    for key in entry.chars {
      tab.press("{key}")
      wait(if stop_at == typed { 1m } else { 250ms })
      typed += 1
    }

    tab.press("enter")
  }
}

fn copy_in_bursts(tab: BrowserTab) {
  for number in numbers_to_copy(tab) {
    wait(1s)
    for at, delay in [0ms, 125ms, 125ms, 1400ms, 125ms] {
      wait(delay)
      tab.press(number[at..at + 1])
    }

    tab.press("enter")
  }
}

test "twenty digits in bursts, over 10.1 s, are slower than twenty in 5 s, and the report has both" {
  tab = start_copying()
  wait(1m)
  copy_evenly(tab, numbers_to_copy(tab))
  expect marks(tab) == ["4 of 4 copied", "240 digits a minute"]
  leave_review(tab)
  play_cleanly(tab, 5)
  copy_in_bursts(tab)
  expect marks(tab) == ["4 of 4 copied", "118 digits a minute"]

  tab.reload()
  tab.click("My report")
  expect figures(tab).last() == "158"
  tab.click("All shifts")
  expect tab.texts(css("tbody tr > *")).last() == "158"
}

test "a wrong key isn't a digit that she copied" {
  tab = start_copying()
  var entries = numbers_to_copy(tab)
  entries[1] = "{if entries[1][0] == '1' { 2 } else { 1 }}{entries[1][1..]}"
  copy_evenly(tab, entries)
  expect marks(tab) == ["3 of 4 copied", "228 digits a minute"]
}

test "an interruption counts for 5 s, whether a digit or an Enter comes after it" {
  tab = start_copying()
  copy_evenly(tab, numbers_to_copy(tab), stop_at: each(0, 4, 12, 19))
  expect marks(tab) == ["4 of 4 copied", "123 digits a minute"]
}

test "keys before the first digit aren't timed, and an arrow ends a wait but a letter doesn't" {
  (key, time, pace) = each(("x", 9.75s, 123), ("left", 12.75s, 94))
  tab = start_copying()
  for early in ["backspace", "enter"] {
    tab.press(early)
    wait(3s)
  }

  var entries = numbers_to_copy(tab)
  tab.press(entries[0][..1])
  wait(4s)
  tab.press(key)
  wait(4s)
  entries[0] = Text(entries[0][1..])
  copy_evenly(tab, entries)
  expect marks(tab) == ["4 of 4 copied", "{pace} digits a minute"]
  expect saved_rounds(tab)[2].microseconds == Size(time.micros())
}

table Key | pressed: Str {
  digit   | "7"
  query   | "/"
  erase   | "backspace"
  left    | "left"
  tab     | "tab"
  enter   | "enter"
  click   | ""
}

type Tenths = Int where 0 <= it <= 80
type Strokes = List<(Tenths, Key)> where it.size <= 12

test "whatever she presses and however she pauses, the pace is her points for the time she took" (
  strokes: Strokes,
) {
  set_time_limit(120s)
  tab = start_copying()
  numbers = numbers_to_copy(tab)

  var has_begun = false, taken = 0s
  for (tenths, key) in strokes {
    if tab.count(css(".review")) == 1 { break }
    wait(100ms * tenths)
    if has_begun { taken += min(100ms * tenths, 5s) }
    if key is :digit | :query { has_begun = true }
    if key == :click {
      tab.click(css(".slots > :last-child .slot"))
    } else {
      tab.press(key.pressed)
    }
  }

  // She copies the numbers into whichever entries are left.
  for number in numbers {
    if tab.count(css(".review")) == 1 { break }
    type_keys(tab, number)
    wait(1s)
    taken += 1s
    tab.press("enter")
  }

  points = saved_rounds(tab)[2].points
  paces = if taken == 0s { List<Text>() } else { ["{1m * points / taken} digits a minute"] }
  expect marks(tab)[1..] == paces
}

// This was saved when a round's pace was the usual gap between its keys.
const old_shift = """
  \{"level":\{"rung":3,"glance":54,"has_clean_photo":true},"shifts":[\{"number":1,"rounds":[
  \{"kind":"photo","level":\{"rung":3,"glance":50,"has_clean_photo":false},"keyboard":"top_row",
  "bibs":2,"tagged":1,"points":5,"possible":6,"keyed":6,
  "slips":[\{"step":\{"typed":[\{"clear":8},\{"digit":3}]},"pattern":"lookalike","cause":"eyes"}],
  "key_gap_ms":300},
  \{"kind":"photo","level":\{"rung":3,"glance":60,"has_clean_photo":false},"keyboard":"top_row",
  "bibs":2,"tagged":2,"points":6,"possible":6,"keyed":6,"slips":[],"key_gap_ms":300},
  \{"kind":"copying","level":\{"rung":3,"glance":54,"has_clean_photo":true},"keyboard":"top_row",
  "bibs":4,"tagged":4,"points":20,"possible":20,"keyed":20,"slips":[],"key_gap_ms":125}]}]}
  """

test "a shift from before rounds were timed keeps its other figures, and has no pace" {
  tab = open_tab("/")
  tab.store(:local, history_key, old_shift.replace("\n", ""))
  tab.click("My report")
  expect figures(tab) == ["3 of 4", "11 of 12", "6 digits", "0", "Not yet"]
  expect tab.is_visible("In plain copying, you mistyped 0 of 20 digits.")
  tab.click("All shifts")
  expect tab.texts(css("tbody tr > *")).join(",") == "Shift 1,4,3,1,0,0,"

  tab.click("Carry on with the shift")
  play_cleanly(tab, 5)
  copy_in_bursts(tab)
  tab.click("My report")
  expect figures(tab).last() == "118"
  expect tab.is_visible("In plain copying, you mistyped 0 of 40 digits.")
  expect tab.stored_keys(:local).filter(key => key.starts_with(history_key)) == [history_key]
}
