pub fn score_of(tagged: BibCount, wrong_tags: BibCount, time: Duration) -> Score {
  Score { tagged, wrong_tags, microseconds: time.micros() }
}

fn figures(tagged: BibCount, wrong_tags: BibCount, time: Duration) -> (Text, Int, Bool) {
  score = score_of(tagged, wrong_tags, time)
  (score.time_label(), score.bibs_an_hour(), score.passes())
}

test figures {
  30, 0, 60s     => ("60.0 s", 1800, true)
  27, 0, 70s     => ("70.0 s", 1388, true)
  29, 1, 48s     => ("48.0 s", 2175, false)
  26, 0, 39s     => ("39.0 s", 2400, false)
  0, 30, 4.8s    => ("4.8 s", 0, false)
  30, 0, 60.049s => ("60.0 s", 1798, true)
  30, 0, 59.95s  => ("60.0 s", 1801, true)
  30, 0, 31h     => ("111600.0 s", 0, true)
}

test "each reason that a batch didn't pass is given" {
  expect score_of(27, 0, 1m).explanation() == "You tagged at least 27 bibs, with no wrong tag."
  expect score_of(26, 0, 1m).explanation() == "You tagged 26, and a pass needs 27."
  expect score_of(27, 1, 1m).explanation() == "You made 1 wrong tag, and a pass has none."
  expect score_of(3, 2, 1m).explanation()
    == "You tagged 3, and a pass needs 27. You made 2 wrong tags, and a pass has none."
}
