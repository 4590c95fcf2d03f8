// What one tab's play does to another's. A round is kept only if the saved history is still the one
// that it was dealt from, and a batch is always kept.
import test_tabs { BrowserTab, css, open_tab, wait }
import ../rules/history { rounds_of }
import ../rules/round_kind { RoundKind }
import ../rules/score { score_of }
import ./support/reading { batch_rows, bibs_in_photo, dials, figures, numbers_to_copy, reason }
import ./support/saved { save_rounds, save_scores, saved_rounds, saved_text }
import ./support/starting { open_after, start_after, start_batch, start_shift, tag_first_photo }
import ./support/tagger {
  batches_in_report, enter, glance, leave_review, play_cleanly, tag_blindly,
}

with test_tabs

fn start_over(tab: BrowserTab) {
  tab.reload()
  for button in ["My report", "Start over", "Erase"] { tab.click(button) }
}

fn says_it_did_not_count(tab: BrowserTab) -> Bool {
  tab.is_visible("That round didn't count")
    and tab.has_text(css(".viewfinder"), "Another tab changed your saved shifts")
}

fn open_round() -> BrowserTab {
  tab = open_tab("/")
  tab.click(css(".hero button"))
  tab
}

test "of the rounds that are played in two tabs at once, only the first is kept" {
  (one, other) = (start_shift(), start_shift())
  (bibs, other_bibs) = (glance(one), bibs_in_photo(other))
  enter(one, bibs)
  enter(other, other_bibs)
  one.click("My report")
  expect figures(one)[0] == "2 of 2"
}

test "a round that's handed in from two tabs counts once, and the second goes on to copying" {
  one = start_shift()
  play_cleanly(one, 1)
  other = open_round()
  (bibs, other_bibs) = (glance(one), bibs_in_photo(other))
  enter(one, bibs)
  saved = saved_text(one)
  enter(other, other_bibs)
  expect says_it_did_not_count(other) and not says_it_did_not_count(one)
  expect saved_text(other) == saved and other.count(css(".review")) == 0

  wait(500ms)
  if each(true, false) { other.press("enter") } else { other.click("Carry on") }
  expect other.is_visible("Round 3 of 12") and numbers_to_copy(other).size == 4
  other.click("My report")
  expect figures(other)[0] == "4 of 4"
}

test "a round that's open during Start over doesn't begin the new history" {
  tab = start_shift()
  play_cleanly(tab, 1)
  bibs = glance(tab)
  other = open_tab("/")
  start_over(other)
  enter(tab, bibs)
  expect says_it_did_not_count(tab)
  other.reload()
  other.click("My report")
  expect other.is_visible("Nothing to report yet")
  leave_review(tab)
  expect tab.is_visible("Round 1 of 12") and dials(tab)[..3] == ["2", "3", "3.0 s"]
}

fn hand_in_blindly(tab: BrowserTab) {
  wait(1s)
  tab.press("7")
  enter(tab, List.filled(tab.count(css(".slot")), "7"))
}

test "a second Enter doesn't skip the news, and after the twelfth round comes the report" {
  one = start_after(rounds_of(11))
  other = open_round()
  for tab in [one, other] { hand_in_blindly(tab) }
  other.press("enter")
  expect says_it_did_not_count(other)
  leave_review(other)
  expect other.is_visible("Shift 1")
}

test "Enter carries on after a round that was handed in with the keypad's own button" {
  tab = start_shift()
  _ = glance(tab)
  save_rounds(tab, rounds_of(1))
  for key in ["4", "Next bib", "Check"] { tab.click(key) }
  expect says_it_did_not_count(tab)
  leave_review(tab)
  expect tab.is_visible("Round 2 of 12")
}

test "a tab that didn't hear of another's round leaves it alone, and then catches up" {
  (played, next) = each((2, "Round 3 of 12"), (12, "Shift 1"))
  tab = start_shift()
  save_rounds(tab, rounds_of(played), is_heard: false)
  saved = saved_text(tab)
  hand_in_blindly(tab)
  expect says_it_did_not_count(tab) and saved_text(tab) == saved
  leave_review(tab)
  expect tab.is_visible(next)
}

test "a round is dealt from what's saved, even by a tab that hadn't heard of it" {
  tab = open_tab("/")
  save_rounds(tab, rounds_of(1), is_heard: false)
  tab.click("Start a shift")
  enter(tab, glance(tab))
  expect tab.is_visible("Round 2 of 12") and tab.is_visible("2 of 2 tagged")
}

type Which = Int where 0 <= it <= 2
type Move = play(Which) | start_over
type Moves = List<Move> where it.size <= 12
type Played = Int where 0 <= it <= 11

test "however three tabs take turns, each shift has copying as rounds 3 and 9" (
  played: Played,
  moves: Moves,
) {
  set_time_limit(120s)
  kinds = List.filled_by(12, at => if at + 1 is 3 | 9 { RoundKind.copying } else { :photo })
  watcher = open_after(rounds_of(played))
  tabs = [open_round(), open_round(), open_round()]

  var kept: Int = played, dealt_from = tabs.map(tab => saved_text(tab))
  for move in moves {
    match move {
      :play(which) => {
        (tab, before) = (tabs[which], saved_text(watcher))
        hand_in_blindly(tab)
        if before == dealt_from[which] {
          kept += 1
        } else {
          expect says_it_did_not_count(tab) and saved_text(tab) == before
        }

        leave_review(tab)
        if tab.is_visible("Start a shift") { tab.click("Start a shift") }
        dealt_from[which] = saved_text(tab)
      }
      :start_over => if kept > 0 {
        start_over(watcher)
        kept = 0
      }
    }

    expect saved_rounds(watcher).map(round => round.kind) == (copy kinds + kinds).first_items(kept)
  }
}

test "a misread digit isn't given as the reason for another tab's harder level" {
  tab = tag_first_photo(["420", "236"])
  other = open_tab("/")
  other.click("Carry on with the shift")
  play_cleanly(other, 3)
  expect reason(tab)
    == "Another tab has changed the level, so the next photo has more digits to hold and less time for each digit."
}

test "a round that's open in another tab still counts after a batch" {
  tab = start_shift()
  play_cleanly(tab, 1)
  bibs = glance(tab)
  other = start_batch()
  tag_blindly(other, 12, "1111111")
  expect figures(other) == ["0 of 30", "30", "6.0 s", "0"]

  enter(tab, bibs)
  expect tab.is_visible("2 of 2 tagged") and dials(tab)[3] == "None"
  expect batches_in_report(tab) == ["Batch 1 | 0 of 30 | 30 | 6.0 s | 0 | Didn't pass"]
  expect figures(tab)[0] == "4 of 4"
}

test "a batch is added to what's saved, even by a tab that hadn't heard of it" {
  tab = start_batch()
  save_scores(tab, [score_of(30, 0, 1m)], is_heard: false)
  tag_blindly(tab, 12)
  expect batches_in_report(tab).map(row => Text(row.cut('|').0)) == ["Batch 2 ", "Batch 1 Best "]
}

test "a batch that's open during another tab's Start over is kept" {
  other = open_after(rounds_of(1))
  save_scores(other, [score_of(30, 0, 1m)])
  tab = start_batch()
  for button in ["My report", "Start over", "Erase"] { other.click(button) }
  expect other.is_visible("Nothing to report yet")
  tag_blindly(tab, 12)
  expect batch_rows(other) == ["Batch 1 | 0 of 30 | 0 | 6.0 s | 0 | Didn't pass"]
}
