// Leaving a round or a batch by the masthead, and whose the keys are before and after.
import test_tabs { wait }
import ../rules/round_kind { RoundKind }
import ./support/reading { slots }
import ./support/starting { start_mixed_batch, start_shift, start_typing }
import ./support/tagger { glance, press_all, type_keys }

with test_tabs

test "Enter works the masthead's buttons during a round, and the round that's left doesn't count" {
  tab = start_shift()
  _ = glance(tab)
  tab.press_in("My report", "enter")
  wait(1m)
  expect tab.is_visible("Nothing to report yet")
}

test "Space works the masthead's buttons during a round" {
  tab = start_shift()
  _ = glance(tab)
  tab.press_in("My report", "space")
  expect tab.is_visible("Nothing to report yet")
}

test "a round that was left can't be handed in from another screen" {
  tab = start_shift()
  _ = glance(tab)
  type_keys(tab, "4")
  tab.click("My report")
  press_all(tab, "+ +")
  expect tab.is_visible("Nothing to report yet")
}

test "wherever the focus was, once she types, Enter and Space belong to the round" {
  set_time_limit(120s)
  (key, ending) = each(("1", "enter"), ("/", "space"), ("backspace", "enter"), ("left", "space"))
  tab = start_typing(each(RoundKind.photo, :copying))
  type_keys(tab, "48")
  tab.focus(each("Bib Numbers at a Glance", "My report", "Erase"))
  press_all(tab, "{key} {ending} 7")
  expect slots(tab).get(1) == "7"
}

test "a batch that was left paused has no hold on the next round's pause or its keys" {
  tab = start_mixed_batch()
  press_all(tab, "7 escape")
  tab.click("My report")
  tab.click("Start a shift")
  first = glance(tab)
  tab.hide()
  tab.show()
  expect tab.is_visible("That photo won't count. You'll get a new one.")

  tab.press("enter")
  expect tab.is_visible("Round 1 of 12") and glance(tab) != first
  tab.press("4")
  expect slots(tab) == ["4", ""]
  tab.click("My report")
  expect tab.is_visible("Nothing to report yet")
}
