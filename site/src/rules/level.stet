// How hard the photos are, and how that follows the tagger's slips.
import json { Json }
import ./diagnosis { Cause, Slip }

// Each rung has more digits to hold in mind than the one before.
const ladder = [(1, 3), (1, 4), (1, 5), (2, 3), (2, 4), (2, 5), (3, 4), (3, 5), (4, 4), (4, 5)]
const top_rung = 9

type Rung = Int where 0 <= it <= top_rung

// The viewing time for each digit, in hundredths of a second.
pub const shortest_glance = 8
pub const longest_glance = 100
pub type Glance = Int where shortest_glance <= it <= longest_glance

pub data Level { rung: Rung = 3, glance: Glance = 50, has_clean_photo: Bool = false }
pub Level is Json

pub fn Level.crowd(self) -> Int { ladder[@rung].0 }

pub fn Level.bib_length(self) -> Int { ladder[@rung].1 }

pub fn Level.load(self) -> Int { @crowd() * @bib_length() }

pub proof fn ladder_has_its_limits(level: Level) {
  claim 1 <= level.crowd() <= 4 and 3 <= level.bib_length() <= 5
  claim (level.rung == 0) == (level.load() == 3)
    and (level.rung == top_rung) == (level.load() == 20)
}

pub fn Level.viewing_time(self) -> Duration { 10ms * @glance * @load() }

// Trouble with seeing earns more time, and trouble with remembering earns fewer digits. A clean
// photo shortens the time, and every second one in a row adds digits.
pub fn Level.after(self, slips: [Slip]) -> Level {
  spec is_misseen = any slip in slips { slip.cause == :eyes }
  spec is_forgotten = any slip in slips { slip.cause == :memory }
  spec is_missed = any slip in slips { slip.pattern == :missed_bib and slip.cause == :memory }
  spec is_clean = every slip in slips { slip.cause == :fingers }

  claim if is_misseen { result.glance > @glance or result.glance == longest_glance }
  claim if is_forgotten { result.load() < @load() or result.rung == 0 }
  claim if not is_forgotten { result.load() >= @load() }

  // The steps are a fifth of the time, rounded up, and one rung.
  claim if is_misseen or is_missed or (is_forgotten and @rung == 0) {
    result.glance == min((6 * @glance).ceil_div(5), 100)
  }

  // Nothing else earns time, and so a guess doesn't.
  claim if result.glance > @glance {
    is_misseen or (is_forgotten and @rung == 0) or any slip in slips { slip.pattern == :missed_bib }
  }

  claim if not is_clean {
    result.rung == (if is_forgotten { max(@rung - 1, 0) } else { @rung })
      and not result.has_clean_photo
  }

  // A finger's slip never holds her back.
  claim if is_clean { result == @after_clean_photo() }

  // No other slip ever makes the next photo harder.
  claim if not is_clean {
    result.glance >= @glance and result.load() <= @load() and result.crowd() <= @crowd()
  }

  if slips.all(slip => slip.cause == :fingers) { return @after_clean_photo() }
  has_forgotten = has_cause(slips, :memory)

  // A bib that's missed altogether may never have been read. And on the lowest rung, more time is
  // the only help that's left.
  needs_time = has_cause(slips, :eyes)
    or slips.any(slip => slip.pattern == :missed_bib)
    or (has_forgotten and @rung == 0)

  Level {
    rung: if has_forgotten { max(@rung - 1, 0) } else { @rung },
    glance: if needs_time { min(@glance + @glance.ceil_div(5), longest_glance) } else { @glance },
  }
}

fn Level.after_clean_photo(self) -> Level {
  claim result.glance < @glance or result.glance == shortest_glance
  claim (result.load() > @load()) == (@has_clean_photo and @rung < top_rung)
  claim result.glance == max(9 * @glance / 10, 8) and @rung <= result.rung <= @rung + 1
  claim result.has_clean_photo != @has_clean_photo

  Level {
    rung: if @has_clean_photo { min(@rung + 1, top_rung) } else { @rung },
    glance: max(@glance - @glance.ceil_div(10), shortest_glance),
    has_clean_photo: not @has_clean_photo,
  }
}

fn has_cause(slips: [Slip], cause: Cause) -> Bool { slips.any(slip => slip.cause == cause) }
