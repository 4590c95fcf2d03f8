// Decides which entry goes with which bib, given how well each pair fits.

// The closer an inexact entry is to a bib, the more it's worth to pair them.
pub type Fit = unlike | close(worth: Int) | exact

// For each bib, the position of its entry, if it has one.
pub type Pairing = List<Int?>

// `fits[bib][entry]` is how well those two fit. An exact pair is always made, and the rest are
// chosen to be worth the most together. This tries every way, since a crowd is small.
//
// It pairs the last bib and then calls itself for the others. `taken` has the positions of the
// entries that later bibs have got, which these can't have. Any other caller leaves it empty.
pub fn pair_up(fits: [List<Fit>], taken: List<Int> = []) -> Pairing {
  claim is_pairing(result, fits, taken)
  claim every bib in 0..fits.size {
    every entry in 0..fits[bib].size {
      if fits[bib][entry] == :exact and not taken.has(entry) {
        result.has(some(entry)) or (result[bib] is some(chosen) and fits[bib][chosen] == :exact)
      }
    }
  }

  last = fits.last() else return []
  others = fits[..fits.size - 1]
  if free_exact_entry(last, taken) is some(entry) {
    return pair_up(others, copy taken + [entry]) + [some(entry)]
  }

  var best = pair_up(others, taken) + [none]
  for entry, fit in last {
    if fit is not :close(_) or taken.has(entry) { continue }
    attempt = pair_up(others, copy taken + [entry]) + [some(entry)]
    if total_worth(attempt, fits) > total_worth(best, fits) { best = attempt }
  }

  best
}

// Each bib has at most one entry, which is free and fits it, and no two bibs have the same one.
spec fn is_pairing(pairing: [Int?], fits: [List<Fit>], taken: [Int]) -> Bool {
  pairing.size == fits.size and every bib in 0..fits.size {
    if pairing[bib] is some(entry) {
      0 <= entry < fits[bib].size
        and fits[bib][entry] != :unlike
        and not taken.has(entry)
        and every earlier in 0..bib { pairing[earlier] != some(entry) }
    }
  }
}

fn free_exact_entry(fits: [Fit], taken: [Int]) -> Int? {
  for entry, fit in fits {
    if fit == :exact and not taken.has(entry) { return entry }
  }

  none
}

fn total_worth(pairing: Pairing, fits: [List<Fit>]) -> Int {
  var total = 0
  for bib, chosen in pairing {
    if chosen is some(entry) and fits[bib][entry] is :close(worth) { total += worth }
  }

  total
}
