// The screen's keypad under a mouse, and which keys count as neighbors. Taps are in touch.tests.
import test_tabs { BoundingBox, BrowserTab, css }
import ../rules/keyboards { Keyboard }
import ./support/reading { remarks, slots }
import ./support/starting { start_shift }
import ./support/tagger { enter, glance, type_keys }

with test_tabs

test "a round can be played on the keypad alone, and its keys count as a number pad's" {
  tab = start_shift()
  expect tab.is_disabled("4")
  expect glance(tab) == ["420", "286"]
  for key in ["1", "2", "Question mark", "Erase", "0", "Next bib", "2", "8", "6", "Check"] {
    tab.click(key)
  }

  expect remarks(tab) == ["Wrong key. 1 is the key next to 4."]
}

test "an entry is matched by the neighbors of the keys that it was typed on" {
  tab = start_shift()
  expect glance(tab) == ["420", "286"]
  for key in ["1", "5", "0", "Next bib", "2", "8", "6", "Check"] { tab.click(key) }
  expect remarks(tab)
    == ["Wrong key. 1 is the key next to 4.", "Wrong key. 5 is the key next to 2."]
}

fn first_remark(tab: BrowserTab) -> Text { remarks(tab)[0] }

// The 1 is next to the 4 only on a number pad. A real pad's slash is read like the main one.
test "a slash doesn't turn a round on the number pad into one on the top row" {
  tab = start_shift()
  expect glance(tab) == ["420", "286"]
  for key in ["1", "2", "0", "Next bib", "2", "8"] { tab.click(key) }
  enter(tab, ["/"])
  expect first_remark(tab) == "Wrong key. 1 is the key next to 4."
}

// The 3 is next to the 4 only on the top row.
test "the keypad's question mark doesn't turn a round on the top row into one on the pad" {
  tab = start_shift()
  expect glance(tab) == ["420", "286"]
  type_keys(tab, "320 28")
  for key in ["Question mark", "Check"] { tab.click(key) }
  expect first_remark(tab) == "Wrong key. 3 is the key next to 4."
}

test "the round's last digit says which keys count as neighbors" {
  tab = start_shift()
  expect glance(tab) == ["420", "286"]
  for key in ["1", "2", "0", "Next bib", "2", "8"] { tab.click(key) }
  enter(tab, ["6"])
  expect first_remark(tab) == "Forgotten. 1 is nothing like 4, in shape or on the keys."
}

test "Enter doesn't press the last key that was clicked again" {
  tab = start_shift()
  _ = glance(tab)
  tab.click("4")
  tab.press("enter")
  expect slots(tab) == ["4", ""]
}

// The keys are a few pixels apart.
fn share_an_edge(one: BoundingBox, other: BoundingBox) -> Bool {
  BoundingBox { ..one, x: one.x - 20.0, width: one.width + 40.0 }.overlaps(other)
    or BoundingBox { ..one, y: one.y - 20.0, height: one.height + 40.0 }.overlaps(other)
}

test "the keys that touch on the screen are those that count as neighbors" {
  tab = start_shift()
  keys = List.filled_by(10, digit => tab.bounding_box(css(".keypad button", text: "{digit}")))
  for a in 0..=9 {
    for b in 0..a {
      expect share_an_edge(keys[a], keys[b]) == Keyboard.number_pad.are_neighbors(a, b)
    }
  }
}
