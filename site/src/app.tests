// The tests of each subject are in page_tests/.
import test_tabs
import ./page_tests/support/starting { start_shift }

with test_tabs

test "nothing that's done at random makes the page panic" {
  set_time_limit(120s)
  start_shift().run_random_steps(60)
}
