import test_tabs { css }
import ../tagger { glance, start_shift }

with test_tabs

test "a round can be played on the keypad alone, and its keys count as a number pad's" {
  tab = start_shift()
  expect tab.is_disabled("4")
  expect glance(tab) == ["420", "286"]
  for key in ["1", "2", "Question mark", "Erase", "0", "Next bib", "2", "8", "6", "Check"] {
    tab.click(key)
  }

  expect tab.texts(css(".remark")) == ["Wrong key. 1 is the key next to 4."]
}

test "Enter doesn't press the last key that was clicked again" {
  tab = start_shift()
  _ = glance(tab)
  tab.click("4")
  tab.press("enter")
  expect tab.texts(css(".slot")) == ["4", ""]
}
