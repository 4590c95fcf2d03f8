// Holds the end of a round or a batch in place for a moment, against a double press.
import ./rules/double_press { hold_time }

pub live is_on = begin.running

pub action begin() {
  restart if running

  await sleep(hold_time)
}

// A double tap's second touch may not come up until the hold is over, so it's ignored as it starts.
pub fn ignore_early_touch(touch_start: BasicEvent) {
  if @is_on { touch_start.prevent_default() }
}
