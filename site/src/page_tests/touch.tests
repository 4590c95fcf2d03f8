// Tapping the screen's keypad, where one thumb may go down before the other is up.
import random
import test_tabs { BrowserTab, css, wait }
import ../rules/bib { spell }
import ../rules/draft { Draft }
import ../rules/notation { entry_of }
import ./support/reading { slots }
import ./support/starting { start_on_phone }
import ./support/tagger { put_down }

with test_tabs

// In "+7 +2 -7 -2", the 7 and the 2 go down, and then come up.
fn play(tab: BrowserTab, moves: Str) {
  for move in moves.words() {
    key = move[1..]
    finger = key.to_int() else panic("each digit has its own finger")
    if move[0] == '+' { put_down(tab, key, finger) } else { tab.finger_up(finger: finger) }
  }
}

test "taps that overlap are typed in the order that they went down" {
  set_time_limit(120s)
  tab = start_on_phone(each(false, true))
  play(tab, each("+7 -7 +2 +8 -2 -8", "+7 -7 +2 +8 -8 -2", "+7 +2 -7 +8 -2 -8"))
  expect slots(tab) == ["728", ""]
}

test "a mouse presses each key once" {
  set_time_limit(120s)
  tab = start_on_phone(each(false, true))
  for key in ["7", "2", "8"] { tab.click(key) }
  expect slots(tab) == ["728", ""]
}

test "Enter can overlap a digit, and the review stays however long her thumb rests on Check" {
  set_time_limit(120s)
  tab = start_on_phone(false)
  play(tab, "+7 -7 +2 -2 +8")
  put_down(tab, "Next bib")
  tab.finger_up()
  play(tab, "-8 +6 -6")
  expect slots(tab) == ["728", "6"]

  put_down(tab, "Check")
  wait(each(0s, 450ms, 5s))
  tab.finger_up()
  wait(1s)
  expect tab.is_visible("0 of 2 tagged")
}

// Half of the keys that are drawn are Erase and Enter, and the same key often comes twice.
const some_keys: List<Text> = ["7", "2", "Question mark", "Erase", "Erase", "Next bib"]

test "however up to four fingers overlap, the entries are those of pressing each key in turn" {
  set_time_limit(120s)
  tab = start_on_phone(each(false, true))
  wait(3s)
  var rng = random.new(each(1, 2)), in_turn = Draft(2), down = List<Int>()
  for _ in 0..150 {
    if rng.below(4) < down.size {
      tab.finger_up(finger: down.remove(rng.below(down.size)))
      if down.is_empty() { expect slots(tab) == in_turn.slots.map(slot => spell(slot)) }
      continue
    }

    key = some_keys[rng.below(some_keys.size)]
    match key {
      "Next bib" if in_turn.is_on_last_slot() => continue
      "Next bib" => in_turn.move_to(1)
      "Erase" => in_turn.erase()
      else => in_turn.add(entry_of(key)[0])
    }

    finger = [1, 2, 3, 4].first_where(finger => not down.has(finger)) else panic("one is free")
    put_down(tab, if key == "Next bib" { css(".enter") } else { key }, finger)
    down.push(finger)
  }
}

test "a drag that scrolls the page types nothing, and nor does a touch that's interrupted" {
  set_time_limit(120s)
  tab = start_on_phone(each(false, true))
  tab.resize(390, 560)
  put_down(tab, "2")
  tab.finger_move("2", 20.0, -60.0)
  tab.finger_up()
  masthead = tab.bounding_box(css(".masthead"))
  expect masthead.y < 0.0
  play(tab, "+7 +8")
  tab.cancel_touch()
  play(tab, "+6 -6")
  expect slots(tab) == ["6", ""] and tab.bounding_box(css(".masthead")) == masthead
}

test "a finger that slides off in the middle of a roll types nothing, and the rest still count" {
  set_time_limit(120s)
  tab = start_on_phone(true)
  play(tab, "+7 +2 +8")
  tab.finger_move("2", 20.0, 50.0, finger: 2)
  play(tab, "-8 -2 -7")
  expect slots(tab) == ["78", ""]
}

test "a paused batch's keypad takes no taps, and a thumb that was on it holds up no others" {
  set_time_limit(120s)
  tab = start_on_phone(true)
  play(tab, "+7")
  tab.press("escape")
  play(tab, "-7")

  // These are on Enter and the 7, which a test can't name while they're off.
  tab.finger_down(css("aside"), 330.0, 150.0)
  tab.finger_up()
  expect tab.is_visible("Paused")
  tab.finger_down(css("aside"), 20.0, 20.0)
  tab.press("enter")
  tab.finger_up()
  play(tab, "+8 -8")
  expect slots(tab) == ["8", ""]
}

test "two thumbs on Check hand in one round, and leave its review in place" {
  set_time_limit(120s)
  tab = start_on_phone(false)
  for key in ["7", "Next bib"] { tab.tap(key) }
  for finger in [1, 2] { put_down(tab, "Check", finger) }
  wait(1s)
  first = each(1, 2)
  tab.finger_up(finger: first)
  wait(1s)
  tab.finger_up(finger: 3 - first)
  expect tab.is_visible("Round 1 of 12") and tab.is_visible("0 of 2 tagged")
}

test "after a tap, a real Enter belongs to the round, even if the masthead had the focus" {
  set_time_limit(120s)
  tab = start_on_phone(false)
  tab.focus("My report")
  tab.tap("7")
  tab.press("enter")
  tab.tap("2")
  expect slots(tab) == ["7", "2"]
}
