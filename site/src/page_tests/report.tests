// What the report says of her shifts. Its batches are in kept_batches.tests.
import test_tabs { BrowserTab, css, open_tab, wait }
import ../rules/history { rounds_of }
import ../rules/keyboards { Keyboard }
import ../rules/level { Level }
import ../rules/notation { round_of }
import ../rules/outcome { Outcome }
import ../rules/round_kind { RoundKind }
import ./support/reading { figures }
import ./support/starting { report_after, start_after, start_shift, start_typing }
import ./support/tagger { enter, glance, play_cleanly }

with test_tabs

fn mixed_rounds() -> List<Outcome> {
  [
    round_of("482 917", "917 482"),
    round_of("4821 9?73", "4321 9573"),
    Outcome { ..round_of("48215 73066", "48215 73067", :copying), microseconds: 3_600_000 },
    round_of("8012 7355", "3021 1355"),
    round_of("4821 7305", "3821"),
  ]
}

test "there's nothing to report at first" {
  tab = open_tab("/")
  tab.click("My report")
  expect tab.is_visible("Nothing to report yet")
  tab.click("Start a shift")
  expect tab.is_visible("Round 1 of 12")
}

test "a first photo that's left empty is all her memory's, and there's no pace yet" {
  tab = start_typing(:photo)
  enter(tab, ["", ""])
  tab.click("My report")
  expect tab.texts(css("h1")) == ["It was mainly your memory."]
  expect figures(tab) == ["0 of 2", "0 of 6", "None yet", "0", "Not yet"]
  expect tab.texts(css(".lost"))
    == ["0 digits misseen in photos", "6 digits forgotten in photos", "0 digits mistyped in photos"]
  expect tab.texts(css(".findings li")) == ["In bibs that got away 6"]
  expect tab.is_visible("A copying round will measure your fingers alone.")
}

test "the figures leave copying out of the score" {
  tab = report_after(mixed_rounds())
  expect tab.is_visible("Shift 1 so far")
  expect tab.texts(css("h1")) == ["It was mainly your memory."]
  expect figures(tab) == ["2 of 8", "19 of 30", "6 digits", "1", "150"]
}

test "each cause's card has its own slips" {
  tab = report_after(mixed_rounds())
  expect tab.texts(css(".lost"))
    == ["3 digits misseen in photos", "6 digits forgotten in photos", "1 digit mistyped in photos"]
  expect tab.texts(css(".findings li"))
    == ["Lookalike digits 3", "In bibs that got away 4", "Swapped order 2", "Neighboring keys 1"]
  expect tab.attribute(css(".cause-memory li:first-child .share"), "style")?.contains("66%") == true
  expect tab.texts(css(".mix-ups li")) == ["8 read as 3 ×2", "7 read as 1"]
  expect tab.is_visible("In plain copying, you mistyped 1 of 10 digits.")
  expect tab.name_of(css(".key-map")) == "On the top row, you hit 3 for 4, 7 for 6"
  expect tab.texts(css(".key-map .missed")) == ["4", "6"]
}

test "an arrow runs from the key that was meant to the one that was hit" {
  (typed, keyboard, placement) = each(
    ("382", Keyboard.top_row, "translate(120 20) rotate(180)"),
    ("582", Keyboard.number_pad, "translate(40 60) rotate(0)"),
    ("782", Keyboard.number_pad, "translate(20 40) rotate(270)"),
    ("480", Keyboard.number_pad, "translate(60 120) rotate(90)"),
  )
  tab = report_after([round_of("482", typed, :photo, keyboard)])
  expect tab.attribute(css(".arrow"), "transform") == placement
}

test "the map is of the keys that she last used, even after a photo that she left blank" {
  tab = start_after([
    round_of("482", "382"),
    round_of("482", "182", :photo, :number_pad),
    round_of("482", "482", :copying, :number_pad),
  ])
  _ = glance(tab)
  wait(10s)
  enter(tab, ["", ""])
  tab.click("My report")
  expect tab.name_of(css(".key-map")) == "On the number pad, you hit 1 for 4"
}

test "a clean shift climbs the ladder, and ends in its report" {
  tab = start_shift()
  play_cleanly(tab, 12)
  expect tab.is_visible("Shift 1")
  expect tab.texts(css("h1")) == ["Your eyes, memory and fingers all held up."]

  // There are two photos each of 2 by 3, 2 by 4, 2 by 5, 3 by 4 and 3 by 5.
  expect figures(tab)[..4] == ["24 of 24", "102 of 102", "15 digits", "0"]
  tab.click("Start a shift")
  expect tab.is_visible("Round 1 of 12") and tab.is_visible("4 runners, 4 digits")
}

test "the chart has a stack for each photo, with a block for each digit" {
  var rounds = mixed_rounds()
  rounds[3].level = Level { rung: 4, glance: 45 }
  tab = report_after(rounds)
  expect tab.texts(css(".photo-stack b")) == ["2×3", "2×3", "2×4", "2×3"]
  expect tab.texts(css(".photo-stack small")) == ["3.0 s", "3.0 s", "3.6 s", "3.0 s"]
  blocks = ["right", "cause-eyes", "cause-memory", "cause-fingers", "cause-cover"].map(
    kind => List.filled_by(4, at => tab.count(css(".photo-stack:nth-child({at + 1}) .{kind}")))
  )
  expect blocks == [[6, 6, 4, 3], [0, 1, 2, 0], [0, 0, 2, 4], [0, 0, 0, 1], [0, 1, 0, 0]]
}

test "all the shifts can be seen together, with the latest first" {
  tab = report_after(rounds_of(12, photo: round_of("482 917", "582 917")) + mixed_rounds())
  expect tab.texts(css("h1")) == ["It was mainly your memory."]
  tab.click("All shifts")
  expect tab.texts(css("h1")) == ["It was mainly your fingers."]
  expect figures(tab)[..2] == ["12 of 28", "69 of 90"]
  expect tab.texts(css("tbody tr > *")).join(",") == "Shift 2,8,2,3,6,1,150,Shift 1,20,10,0,0,10,"
}

// Each row's shift, and the bibs that were tagged in it.
fn tagged_by_shift(tab: BrowserTab) -> List<Text> {
  tab.texts(css(".shifts tbody tr > *")).chunks(7).map(cells => "{cells[0]}: {cells[2]}")
}

test "the shifts can be sorted by the bibs that were tagged, either way" {
  tab = start_shift()
  play_cleanly(tab, 12)
  tab.click("Start a shift")
  enter(tab, glance(tab))
  for button in ["My report", "All shifts", "Tagged"] { tab.click(button) }
  expect tagged_by_shift(tab) == ["Shift 2: 4", "Shift 1: 24"]
  tab.click("Tagged")
  expect tagged_by_shift(tab) == ["Shift 1: 24", "Shift 2: 4"]
}

test "starting over has to be confirmed" {
  tab = report_after(mixed_rounds())
  tab.click("Start over")
  tab.click("Cancel")
  expect tab.is_visible("Shift 1 so far")
  tab.click("Start over")
  tab.click("Erase")
  expect tab.is_visible("Nothing to report yet")
  tab.reload()
  tab.click("Start a shift")
  expect tab.is_visible("2 runners, 3 digits")
}

test "the headline names each cause that lost the most, and the advice is for the first" {
  (typed, headline, advice) = each(
    ("432 917 305", "It was mainly your eyes.", "Look twice"),
    ("582 917 305", "It was mainly your fingers.", "Once the photo has gone"),
    ("582 91 305", "It was your memory and your fingers equally.", "Try saying"),
    ("582 91 805", "It was all three equally.", "Look twice"),
  )
  tab = report_after([round_of("482 917 305", typed)])
  expect tab.texts(css("h1")) == [headline] and tab.has_text(css("hgroup p"), advice)
}

test "only the twelfth round's review leads to the report" {
  tab = start_after(rounds_of(10))
  enter(tab, glance(tab))
  expect tab.is_visible("Next")
  tab.click("My report")
  expect tab.is_visible("Shift 1 so far")
  tab.click("Carry on with the shift")
  enter(tab, glance(tab))
  wait(500ms)
  tab.click("Report")
  expect tab.is_visible("Shift 1")
}

// Copying can only come after two photos, so it gets two clean ones before it.
fn report_on(round: Outcome) -> BrowserTab {
  report_after(rounds_of(if round.kind == :copying { 2 } else { 0 }) + [round])
}

test "her fingers didn't hold up if they slipped in copying" {
  tab = report_on(round_of("48215 73066", "59326 84177", :copying))
  expect tab.texts(css("h1")) == ["Your fingers slipped, but only in copying."]
}

test "she isn't promised harder photos while her guesses at covers hold them back" {
  tab = report_on(round_of("4?2", "482"))
  expect tab.has_text(css("hgroup p"), "Type a question mark")
}

test "no slip of any kind, in any kind of round, gets the heading of a perfect shift" {
  (shown, kind) = each(("48?1", RoundKind.photo), ("4821", RoundKind.copying))
  perfect = report_on(round_of(shown, shown, kind)).texts(css("hgroup"))
  for typed in ["43?1", "58?1", "84?1", "8?1", "488?1", "4851", "481"] {
    expect report_on(round_of(shown, typed, kind)).texts(css("hgroup")) != perfect
  }
}

test "extra keys in copying aren't counted among the digits that she mistyped" {
  tab = report_on(round_of("33579 24682", "0000000 1111111", :copying))
  expect tab.texts(css(".fingerwork p")).last()
    == "In plain copying, you mistyped 10 of 10 digits, and hit 4 extra keys."
}

test "the digits that she mistyped in copying are just those that earned no point" (typed: u32) {
  round = round_of("48215", "{typed}", :copying)
  expect report_on(round).has_text(css(".fingerwork"), "mistyped {5 - round.points} of 5 digits")
}
