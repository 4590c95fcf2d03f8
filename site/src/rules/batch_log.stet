// The batches that have been finished.
import json { Json }
import ./score { Score }

pub const batches_kept = 20

// The oldest score is first. `dropped` counts the older ones that have gone, to number the rest.
pub type BatchLog { pub readonly scores: List<Score> = [], pub readonly dropped: Size = 0 }
  claim @scores.size <= batches_kept

pub BatchLog is Json

pub fn BatchLog.new() -> BatchLog { BatchLog {} }

pub fn BatchLog.add(edit self, score: Score) {
  // It's kept, and no other is lost but the oldest of 20.
  spec lost = if (old @scores).size == 20 { 1 } else { 0 }
  claim @scores == (old @scores)[lost..] + [score] and @dropped == old @dropped + lost

  if @scores.size == batches_kept {
    _ = @scores.remove(0)
    @dropped += 1
  }

  @scores.push(score)
}

// Where the best score is: the one that passed with most bibs an hour, and the earlier in a tie.
pub fn BatchLog.best(self) -> Int? {
  claim (result is none) == every score in @scores { not score.passes() }
  claim if result is some(best) { is_best_of(@scores, best) }

  var best: Int? = none
  for at, score in @scores {
    if not score.passes() { continue }
    if best is some(leader) and @scores[leader].bibs_an_hour() >= score.bibs_an_hour() { continue }
    best = at
  }

  best
}

spec fn is_best_of(scores: [Score], best: Int) -> Bool {
  0 <= best < scores.size and scores[best].passes() and every at, other in scores {
    if other.passes() {
      other.bibs_an_hour() < scores[best].bibs_an_hour()
        or (other.bibs_an_hour() == scores[best].bibs_an_hour() and at >= best)
    }
  }
}
