// Tab moves among the entries while they're on show, and is the browser's at other times.
import test_tabs { BrowserTab, css }
import ../rules/round_kind { RoundKind }
import ./support/reading { slots }
import ./support/starting { start_shift, start_typing, tag_first_photo }
import ./support/tagger { glance, press_all }

with test_tabs

fn after_first_photo(keys: Str) -> BrowserTab {
  tab = start_shift()
  expect glance(tab) == ["420", "286"]
  press_all(tab, keys)
  tab
}

test "Tab goes to the next entry, and Enter after it hands the round in" {
  expect after_first_photo("4 2 0 tab 2 8 6 tab enter").is_visible("2 of 2 tagged")
}

test "Tab between two bibs doesn't make the next Enter throw the round away" {
  tab = start_shift()
  _ = glance(tab)
  press_all(tab, "4 2 0 tab 2 8 6 enter")
  expect tab.is_visible("2 of 2 tagged")
}

test "Shift+Tab goes to the entry before" {
  expect slots(after_first_photo("4 2 tab 2 8 6 shift+tab 0")) == ["420", "286"]
}

test "Shift+Tab from the first entry reaches the masthead, and Tab comes back through it" {
  tab = after_first_photo("4 2 shift+tab")
  expect tab.is_focused("My report")
  tab.press("shift+tab")
  expect tab.is_focused("Bib Numbers at a Glance")
  tab.press("tab")
  expect tab.is_focused("My report")
  press_all(tab, "tab enter 2")
  expect slots(tab) == ["42", "2"]
  press_all(tab, "shift+tab shift+tab enter")
  expect tab.is_visible("Nothing to report yet")
}

test "before the entries show, and once they're marked, Tab goes through the page's buttons" {
  tab = match each(0..4) {
    0 => start_shift()
    1 => after_first_photo("")
    2 => after_first_photo("escape")
    else => tag_first_photo(["420", "286"])
  }

  screen = tab.screen()
  tab.press_in(css("#page"), "tab")
  expect tab.is_focused("Bib Numbers at a Glance") and tab.screen() == screen
}

test "Tab goes on from the masthead to a pause's or a review's button" {
  tab = after_first_photo(each("escape", "4 enter enter"))
  tab.press_in("My report", "tab")
  expect tab.is_focused(css("button.primary:enabled"))
}

type Stroke = digit | forward | back
type Strokes = List<Stroke> where it.size <= 14

test "in either kind of round, digits and Tabs fill the entries of a plain form" (
  strokes: Strokes,
  kind: RoundKind,
) {
  set_time_limit(120s)
  tab = start_typing(kind)

  // The masthead's two buttons come before the entries, so they're at -2 and -1.
  var entries = slots(tab), at = 0
  for stroke in strokes {
    match stroke {
      :digit => {
        tab.press("7")
        at = max(at, 0)
        if entries[at].size < 10 { entries[at].add("7") }
      }
      :forward => {
        tab.press("tab")
        at = min(at + 1, entries.size - 1)
      }
      // From the first button, the focus would leave the page.
      :back => if at > -2 {
        tab.press("shift+tab")
        at -= 1
      }
    }

    expect slots(tab) == entries and tab.count(css(".review")) == 0
    expect tab.count(css(".masthead button:focus")) == if at < 0 { 1 } else { 0 }
    expect tab.name_of(css(".slot[aria-current]")).starts_with("Entry {max(at, 0) + 1}")
  }
}
