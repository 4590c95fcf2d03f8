import ./notation { round_of }
import ./round_kind { RoundKind }

fn timed(typed: Str, microseconds: Size?, kind: RoundKind = :copying) -> Outcome {
  Outcome { ..round_of("48215 73066", typed, kind), microseconds }
}

test "several rounds' pace is their total digits over their total time, rounded down" {
  (quick, slow) = (timed("48215 73066", 2_000_000), timed("48215 73067", 7_000_000))
  expect copying_pace([quick]) == 300 and copying_pace([slow]) == 77
  expect copying_pace([quick, slow]) == 126
}

test "photos, and rounds that weren't timed, add neither digits nor time" {
  left_out = [timed("48215 73066", none), timed("48215 73066", 900_000, :photo)]
  expect copying_pace(left_out) is none
  expect copying_pace(left_out + [timed("48215 73066", 2_000_000)]) == 300
}

expect copying_pace([]) is none
expect copying_pace([timed("? ?", 2_000_000)]) == 0
