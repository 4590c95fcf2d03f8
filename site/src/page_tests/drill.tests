import test_tabs { css, wait }
import ../rules/marking { RoundKind }
import ../rules/notation { round_of }
import ./support/reading { dials, fits_across, numbers_to_copy, shows_photo, slots }
import ./support/starting { open_after, start_after, start_copying, start_shift, start_typing }
import ./support/tagger { enter, glance, leave_review, play_cleanly, type_keys }

with test_tabs

test "a photo shows for its viewing time, and then has to be typed from memory" {
  tab = start_shift()
  wait(850ms)
  expect tab.is_visible("2 runners, 3 digits") and not shows_photo(tab)
  wait(3s)
  expect shows_photo(tab)
  expect tab.attribute(css(".time-left"), "style")?.contains("3000ms") == true
  wait(100ms)
  expect not shows_photo(tab) and slots(tab) == ["", ""]
}

test "bibs that are entered backward are all tagged" {
  tab = start_shift()
  enter(tab, glance(tab).reversed())
  expect tab.is_visible("2 of 2 tagged")
}

test "Space and + end a bib and hand in the round, as Enter does" {
  key = each("space", "+")
  tab = start_shift()
  for bib in glance(tab) {
    type_keys(tab, bib)
    tab.press(key)
  }

  expect tab.is_visible("2 of 2 tagged")
}

test "the same bib entered twice tags one runner" {
  tab = start_shift()
  bib = glance(tab)[0]
  enter(tab, [bib, bib])
  expect tab.is_visible("1 of 2 tagged")
}

test "keys do nothing before the photo, and the first one after it takes it away" {
  tab = start_shift()
  enter(tab, ["12"])
  _ = glance(tab)
  tab.press("enter")
  expect shows_photo(tab)
  tab.press("7")
  expect not shows_photo(tab) and slots(tab) == ["7", ""]
}

test "a photo's timer doesn't outlive its round" {
  tab = start_shift()
  enter(tab, glance(tab))
  wait(10s)
  expect tab.is_visible("2 of 2 tagged")
}

test "an entry can be corrected until the round is handed in" {
  tab = start_shift()
  _ = glance(tab)
  enter(tab, ["48x/"])
  type_keys(tab, "91")
  tab.press("backspace")
  expect slots(tab) == ["48?", "9"]
  tab.press("left")
  tab.press("backspace")
  tab.click("Entry 2: 9")
  tab.press("5")
  expect slots(tab) == ["48", "95"]
}

test "Enter that's pressed twice or held down doesn't skip the review" {
  tab = start_shift()
  enter(tab, glance(tab))
  tab.key_down("enter")
  wait(1s)
  tab.key_repeat("enter")
  tab.key_up("enter")
  expect tab.is_visible("2 of 2 tagged")
  tab.press("enter")
  expect tab.is_visible("2 runners, 3 digits")
}

test "a photo that's interrupted is replaced, and doesn't count" {
  by_escape = each(true, false)
  tab = start_shift()
  first = glance(tab)
  if by_escape { tab.press("escape") } else { tab.hide() }
  wait(1m)
  tab.show()
  expect tab.is_visible("Paused") and not shows_photo(tab)
  tab.click("Carry on")
  expect glance(tab) != first
  tab.reload()
  expect tab.is_visible("Start a shift")
}

test "a photo that's interrupted before it appears is never shown" {
  by_escape = each(true, false)
  tab = start_shift()
  wait(500ms)
  if by_escape { tab.press("escape") } else { tab.hide() }
  wait(1s)
  tab.show()
  expect tab.is_visible("Paused") and not shows_photo(tab)
}

test "each time that she leaves, the photo is paused" {
  tab = start_shift()
  for _ in 0..3 {
    _ = glance(tab)
    tab.hide()
    tab.show()
    tab.click("Carry on")
  }

  expect tab.is_visible("Round 1 of 12")
}

test "looking away while typing loses nothing" {
  tab = start_shift()
  _ = glance(tab)
  type_keys(tab, "48")
  tab.hide()
  tab.show()
  expect slots(tab) == ["48", ""]
}

test "the level that was reached outlasts a reload" {
  tab = start_shift()
  _ = glance(tab)
  wait(4s)
  enter(tab, ["", ""])
  expect tab.is_visible("0 of 2 tagged")
  tab.reload()
  tab.click("Carry on with the shift")
  expect tab.is_visible("1 runner, 5 digits")
}

test "the third round's numbers stay in view, and her pace is measured" {
  tab = start_copying()
  numbers = numbers_to_copy(tab)
  wait(1m)
  expect numbers.size == 4 and numbers_to_copy(tab) == numbers
  for number in numbers {
    for key in number.chars {
      tab.press("{key}")
      wait(250ms)
    }

    tab.press("enter")
  }

  expect tab.is_visible("4 of 4 copied") and tab.is_visible("240 digits a minute")
}

test "a copying round isn't handed in until every number has an entry" {
  tab = start_copying()
  numbers = numbers_to_copy(tab)
  enter(tab, ["", "", "", "", ""])
  tab.press("right")
  enter(tab, [numbers[1], numbers[0], numbers[2]])
  expect slots(tab) == numbers[..3].list() + [""]
  enter(tab, [numbers[3]])
  expect tab.is_visible("4 of 4 copied")
}

fn swap_first_two(number: Str) -> Text { "{number[1..2]}{number[..1]}{number[2..]}" }

test "a swap in copying leaves the level alone, and puts later swaps down to her fingers" {
  tab = start_copying()
  enter(tab, numbers_to_copy(tab).map(swap_first_two))
  expect tab.count(css(".remark.cause-fingers")) == tab.count(css(".remark")) > 0
  leave_review(tab)
  expect dials(tab) == ["2", "4", "3.2 s", "None"]
  enter(tab, glance(tab).map(swap_first_two))
  expect tab.has_text(css(".review"), "you swap keys when copying")
  expect tab.count(css(".remark.cause-memory")) == 0
}

test "two digits that she mixed up make up far more than a fifth of the next photos" {
  tab = start_after([round_of("482", "432")])
  var seen = ""
  for _ in 0..30 {
    seen.add(glance(tab).join(""))
    tab.press("escape")
    tab.press("enter")
  }

  expect 3 * seen.bytes.count(byte => byte is '3' | '8') > seen.size
}

test "numbers to copy have her practice digits too" {
  tab = open_after([round_of("482", "432"), round_of("482", "482")])
  var seen = ""
  for _ in 0..10 {
    tab.click("Carry on with the shift")
    seen.add(numbers_to_copy(tab).join(""))
    tab.click("Bib Numbers at a Glance")
  }

  expect 3 * seen.bytes.count(byte => byte is '3' | '8') > seen.size
}

test "in copying, even a wild entry is taken as a try at the number that's left" {
  tab = start_copying()
  enter(tab, numbers_to_copy(tab)[..3].list() + ["?"])
  expect tab.is_visible("3 of 4 copied") and tab.count(css(".remark.cause-fingers")) == 5
}

test "each photo is kept with the level that it was played at" {
  tab = start_shift()
  play_cleanly(tab, 4)
  tab.click("My report")
  expect tab.texts(css(".photo-stack b")) == ["2×3", "2×3", "2×4"]
  expect tab.texts(css(".photo-stack small")) == ["3.0 s", "2.7 s", "3.2 s"]
}

test "an entry holds ten keys, which all stay in view, and so does their lineup" {
  set_time_limit(120s)
  (width, height) = each((320, 560), (568, 320), (1280, 600))
  tab = start_typing(each(RoundKind.photo, :copying))
  tab.resize(width, height)
  type_keys(tab, "420??????12")
  expect slots(tab)[0] == "420??????1"
  expect not tab.overflows_horizontally(css(".slot[aria-current]"))

  enter(tab, List.filled(slots(tab).size, Text("7")))
  expect tab.count(css(".review")) == 1 and fits_across(tab)
}
