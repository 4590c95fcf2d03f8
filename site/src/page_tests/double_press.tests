// For 0.4 s, a second press or tap doesn't skip what the first one brought up.
import test_tabs { wait }
import ./support/starting { start_shift }
import ./support/tagger { enter, glance }

with test_tabs

test "Enter that's pressed twice or held down doesn't skip the review" {
  tab = start_shift()
  enter(tab, glance(tab))
  tab.key_down("enter")
  wait(1s)
  tab.key_repeat("enter")
  tab.key_up("enter")
  expect tab.is_visible("2 of 2 tagged")
  tab.press("enter")
  expect tab.is_visible("2 runners, 3 digits")
}
