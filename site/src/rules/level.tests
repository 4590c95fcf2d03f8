import ./diagnosis { Pattern }

fn slip(pattern: Pattern, cause: Cause) -> Slip {
  Slip { step: :dropped(:clear(1)), pattern, cause }
}

fn describe(level: Level) -> Text {
  "{level.crowd()} x {level.bib_length()} for {level.viewing_time().ms()}"
}

const start = Level {}

expect describe(start) == "2 x 3 for 3000"
expect describe(start.after([slip(:lookalike, :eyes)])) == "2 x 3 for 3600"
expect describe(start.after([slip(:swap, :memory)])) == "1 x 5 for 2500"
expect describe(start.after([slip(:missed_bib, :memory)])) == "1 x 5 for 3000"
expect describe(start.after([slip(:neighbor, :fingers)])) == "2 x 3 for 2700"
expect describe(start.after([slip(:unmarked_cover, :cover)])) == "2 x 3 for 3000"
expect describe(Level { rung: 0 }.after([slip(:swap, :memory)])) == "1 x 3 for 1800"

test "it takes two clean photos in a row to add digits" {
  expect describe(start.after([]).after([])) == "2 x 4 for 3200"
  expect start.after([]).after([slip(:lookalike, :eyes)]).after([]).load() == 6
}

test "both ends of the ladder can be reached, and neither can be passed" {
  var best = start, worst = start
  for _ in 0..40 {
    best = best.after([])
    worst = worst.after([slip(:missed_bib, :memory)])
  }

  expect describe(best) == "4 x 5 for 1600"
  expect describe(worst) == "1 x 3 for 3000"
}
