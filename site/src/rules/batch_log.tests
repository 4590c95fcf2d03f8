import ./score { score_of }

pub fn log_of(scores: [Score]) -> BatchLog {
  var log = BatchLog()
  for score in scores { log.add(score) }
  log
}

test "a faster batch that didn't pass isn't the best, and if none passed there's no best" {
  failed = [score_of(29, 1, 48s), score_of(26, 0, 39s)]
  expect log_of([score_of(27, 0, 70s)] + failed).best() == 0
  expect log_of(failed).best() is none and log_of([]).best() is none
}

test "of two that show the same bibs an hour, the earlier is the best" {
  // These are 1,542, and then 1,800 three times, though the last is a little faster.
  scores = [
    score_of(30, 0, 70s),
    score_of(27, 0, 54s),
    score_of(30, 0, 1m),
    score_of(30, 0, 59.99s),
  ]
  expect log_of(scores).best() == 1
}

test "the best is one of the latest 20" {
  log = log_of(List.filled_by(21, at => score_of(30, 0, 40s + 1s * at)))
  expect log.scores.size == 20 and log.dropped == 1
  expect log.best() == 0 and log.scores[0] == score_of(30, 0, 41s)
}
