// The figures of a finished batch.
import json { Json }

pub const bibs_in_batch = 30

// This is a judgment, and not a measured standard.
pub const pass_mark = 27

pub type BibCount = Int where 0 <= it <= bibs_in_batch

// `microseconds` is the exact time on the batch's clock.
pub data Score { tagged: BibCount, wrong_tags: BibCount, microseconds: Int } where microseconds > 0
pub Score is Json

pub fn Score.passes(self) -> Bool {
  claim result == (@tagged >= 27 and @wrong_tags == 0)

  @tagged >= pass_mark and @wrong_tags == 0
}

pub fn Score.bibs_an_hour(self) -> Int {
  claim result * @microseconds <= @tagged * 3_600_000_000 < (result + 1) * @microseconds

  @tagged * 1h.micros() / @microseconds
}

// The time to the nearest tenth of a second.
pub fn Score.time_label(self) -> Text {
  tenths = (@microseconds / 50_000 + 1) / 2
  "{tenths / 10}.{tenths % 10} s"
}

// Says why it passed, or each reason that it didn't.
pub fn Score.explanation(self) -> Text {
  if @passes() {
    return "You tagged at least {pass_mark} bibs, with no wrong tag."
  }

  var faults = List<Text>()
  if @tagged < pass_mark {
    faults.push("You tagged {@tagged}, and a pass needs {pass_mark}.")
  }

  if @wrong_tags > 0 {
    faults.push("You made {@wrong_tags.with_noun("wrong tag", "wrong tags")}, and a pass has none.")
  }

  faults.join(" ")
}
