// Leaving a round by the masthead, and whose the keys are before and after.
import test_tabs { wait }
import ../rules/marking { RoundKind }
import ./support/reading { slots }
import ./support/starting { start_shift, start_typing }
import ./support/tagger { glance, press_all, type_keys }

with test_tabs

test "Enter works the masthead's buttons during a round, and the round that's left doesn't count" {
  tab = start_shift()
  _ = glance(tab)
  tab.press_in("My report", "enter")
  wait(1m)
  expect tab.is_visible("Nothing to report yet")
}

test "Space works the masthead's buttons during a round" {
  tab = start_shift()
  _ = glance(tab)
  tab.press_in("My report", "space")
  expect tab.is_visible("Nothing to report yet")
}

test "a round that was left can't be handed in from another screen" {
  tab = start_shift()
  _ = glance(tab)
  type_keys(tab, "4")
  tab.click("My report")
  press_all(tab, "+ +")
  expect tab.is_visible("Nothing to report yet")
}

test "wherever the focus was, once she types, Enter and Space belong to the round" {
  set_time_limit(120s)
  (key, ending) = each(("1", "enter"), ("/", "space"), ("backspace", "enter"), ("left", "space"))
  tab = start_typing(each(RoundKind.photo, :copying))
  type_keys(tab, "48")
  tab.focus(each("Bib Numbers at a Glance", "My report", "Erase"))
  press_all(tab, "{key} {ending} 7")
  expect slots(tab).get(1) == "7"
}
