import ./bib { Bib, Entry }
import ./diagnosis { Setting }
import ./level { Level }
import ./marking { mark }
import ./notation { round_of }

fn found(rounds: [Outcome], cause: Cause) -> List<Text> {
  findings(rounds, cause).map(finding => "{finding.topic} {finding.digits}")
}

test "the worst cause goes by photos alone, and may be tied" {
  misseen = round_of("4821", "4321")
  expect worst_causes([]) == [] and worst_causes([round_of("4?21", "4321")]) == []
  expect worst_causes([misseen, round_of("4821", "5721", :copying)]) == [:eyes]
  expect worst_causes([misseen, round_of("4821", "5821")]) == [:eyes, :fingers]
  expect worst_causes([misseen, round_of("4821", "4812")]) == [:memory]
}

test "findings count digits, so a swap is two" {
  rounds = [
    round_of("4821 730", "4912"), round_of("4~821 7305", "4721 735"), round_of("482", "5822"),
  ]
  expect found(rounds, :memory) == ["In bibs that got away 3", "Swapped order 2", "Left out 1"]
  expect found(rounds, :eyes) == ["Creased or partly hidden 1", "Lookalike digits 1"]
  expect found(rounds, :fingers) == ["Extra keys 1", "Neighboring keys 1"]
}

test "wrong keys are kept apart by keyboard" {
  rounds = [round_of("4821", "3821"), round_of("4821", "1821", :photo, :number_pad)]
  expect wrong_keys(rounds, :top_row) == [MixUp { shown: 4, typed: 3, times: 1 }]
  expect wrong_keys(rounds, :number_pad) == [MixUp { shown: 4, typed: 1, times: 1 }]
}

test "a wrong key that's no neighbor isn't on the map of keys" {
  expect wrong_keys([round_of("4821", "4521", :copying)], :top_row) == []
}

test "a digit that's like nothing on the bib was made up" {
  expect found([round_of("4821", "4521"), round_of("4821", "46821")], :memory) == ["Made up 2"]
}

test "a photo with an extra key isn't perfect, though it has all its points" {
  expect totals_of([round_of("482", "482"), round_of("4821", "48221")]).biggest_photo == 3
}

test "every digit of a photo has one fate, and each lost one is in a finding" (
  bibs: List<Bib>,
  entries: List<Entry>,
) {
  marks = mark(
    bibs.first_items(4).map(bib => bib.first_items(5).list()),
    entries.first_items(4).map(entry => entry.first_items(7).list()),
    :photo,
    :top_row,
  )
  round = Outcome(marks, Setting { kind: :photo, keyboard: :top_row }, Level {})
  expect fates(round).size == round.possible
  for cause in Cause.all {
    expect findings([round], cause).sum(finding => finding.digits) == digits_lost([round], cause)
  }
}
