// How long a copying round takes, and how many digits a minute that comes to.
import ./outcome { Outcome }

// No wait between keys counts for more, so that an interruption doesn't ruin her pace.
const longest_wait = 5s

pub type Stopwatch { last_key_at: MonotonicTime? = none, pub readonly time: Duration = 0s }

pub fn Stopwatch.new() -> Stopwatch { Stopwatch {} }

// The first digit or question mark starts it, and from then on any key ends a wait.
pub fn Stopwatch.note_key(edit self, is_symbol: Bool, now: MonotonicTime) {
  claim if old @last_key_at is some(then) {
    @last_key_at == now and @time == old @time + min(now - then, 5s)
  } else {
    @time == old @time and @last_key_at == if is_symbol { some(now) } else { none }
  }

  if @last_key_at is some(then) { @time += min(now - then, longest_wait) }
  if is_symbol or @last_key_at is not none { @last_key_at = now }
}

// The digits that she copied rightly for each minute, over the rounds that were timed.
pub fn copying_pace(rounds: [Outcome]) -> Int? {
  spec counted = rounds.filter(round => round.kind == :copying and round.microseconds is not none)
  spec digits = counted.sum(round => Int(round.points))
  spec time = counted.sum(round => Int(round.microseconds else 0))
  claim (result is none) == (time == 0)
  claim if result is some(pace) { pace * time <= digits * 60_000_000 < (pace + 1) * time }

  timed = rounds.filter(round => round.kind == :copying and round.microseconds is not none)
  microseconds = timed.sum(round => Int(round.microseconds else 0))
  if microseconds == 0 { return none }
  timed.sum(round => Int(round.points)) * 1m.micros() / microseconds
}

// A round that took longer and got no more right never has the better pace.
pub proof fn slower_is_never_better(slow: Outcome, quick: Outcome) {
  require slow.points <= quick.points
  require slow.microseconds is some(long) and quick.microseconds is some(short) and long >= short
  claim if copying_pace([slow]) returns some(slow_pace) {
    if copying_pace([quick]) returns some(quick_pace) { slow_pace <= quick_pace }
  }
}
