// Lines one entry up with one bib: as a shifted hand if it's one, and otherwise in the way that
// takes the fewest slips to explain.
import json { Json }
import ./bib { Bib, Digit, Entry, Place, Symbol, answer_to }
import ./keyboards { Direction, Keyboard, is_one_along }
import ./lookalikes { look_alike }

pub type Step = typed(Place, Symbol) | swapped(Place, Place) | dropped(Place) | extra(Symbol)

pub Step is Json

// The part of the bib that this step accounts for.
pub fn Step.places(self) -> List<Place> {
  match self {
    :typed(place, _) | :dropped(place) => [place]
    :swapped(first, second) => [first, second]
    :extra(_) => []
  }
}

// The part of the entry that this step accounts for.
pub fn Step.symbols(self) -> List<Symbol> {
  match self {
    :typed(_, symbol) | :extra(symbol) => [symbol]
    :swapped(first, second) => [second.answer(), first.answer()]
    :dropped(_) => []
  }
}

// A right step earns one point, and no other step earns any.
pub fn Step.is_right(self) -> Bool {
  claim result == match self {
    :typed(:covered, symbol) => symbol == :question_mark
    :typed(:clear(shown), symbol) | :typed(:obscured(shown), symbol) => symbol == :digit(shown)
    else => false
  }

  self is :typed(place, symbol) and symbol == place.answer()
}

// The digit that was shown and the wrong one that was typed for it, if that's what this step was.
pub fn Step.mix_up(self) -> (Digit, Digit)? {
  :typed(place, symbol) = self else return none
  if @is_right() { return none }
  (try place.answer().to_digit(), try symbol.to_digit())
}

// Two digits that are swapped across others take a step each, which is the other's mix-up reversed.
pub fn Step.has_traded_places(self, lineup: [Step]) -> Bool {
  // This blames her memory, so it takes a wrong digit whose own place got the one that belongs
  // here.
  claim result
    == (self is :typed(:clear(shown) | :obscured(shown), :digit(typed))
      and shown != typed
      and (lineup.has(:typed(:clear(typed), :digit(shown)))
        or lineup.has(:typed(:obscured(typed), :digit(shown)))))

  @mix_up() is some((shown, typed)) and lineup.any(other => other.mix_up() == (typed, shown))
}

// Whether her eyes or her fingers could account for this wrong digit.
pub fn Step.is_near_miss(self, keyboard: Keyboard) -> Bool {
  match self {
    :typed(:obscured(shown), :digit(typed)) => shown != typed
    :typed(:clear(shown), :digit(typed)) =>
      look_alike(shown, typed) or keyboard.are_neighbors(shown, typed)
    else => false
  }
}

// Whether this is the lineup of a hand that was one key along.
pub fn is_shifted_hand(lineup: [Step], keyboard: Keyboard) -> Bool {
  // This blames her fingers, so it takes a question mark for each cover, and the next key in one
  // direction for each digit.
  claim result
    == (lineup.any(step => not step.is_right()) and any way: Direction {
      every step in lineup {
        step == :typed(:covered, :question_mark)
          or (step is :typed(:clear(shown) | :obscured(shown), :digit(typed))
            and is_one_along(keyboard, shown, typed, way))
      }
    })

  digits = lineup.filter(step => step != :typed(:covered, :question_mark))
  way = digits.first()?.direction(keyboard) else return false
  digits.all(step => step.direction(keyboard) == way)
}

fn Step.direction(self, keyboard: Keyboard) -> Direction? {
  (shown, typed) = try @mix_up()
  keyboard.direction(shown, typed)
}

// How hard it is to believe in this step. Any one slip is likelier than two.
pub fn Step.cost(self, keyboard: Keyboard) -> Int {
  claim if @is_right() { result == 0 } else { 6 <= result <= 11 }

  match self {
    :typed(place, symbol) => match (place.answer(), symbol) {
      (answer, _) if answer == symbol => 0
      (:digit(_), :digit(_)) => if @is_near_miss(keyboard) { 8 } else { 10 }
      else => 6
    }
    :swapped(_, _) | :extra(_) | :dropped(:obscured(_)) => 10
    :dropped(_) => 11
  }
}

pub fn line_up(bib: Bib, entry: Entry, keyboard: Keyboard) -> List<Step> {
  // Every place and every symbol is accounted for, once and in order.
  claim result.flat_map(step => step.places()) == bib
  claim result.flat_map(step => step.symbols()) == entry
  claim result.all(step => step.is_right()) == (entry == answer_to(bib))

  // A shifted hand is lined up place for place, even if another lineup would earn points.
  if entry.size == bib.size {
    place_for_place = List.filled_by(bib.size, at => Step.typed(bib[at], entry[at]))
    if is_shifted_hand(place_for_place, keyboard) { return place_for_place }
  }

  cheapest_lineup(bib, entry, keyboard)
}

fn cheapest_lineup(bib: Bib, entry: Entry, keyboard: Keyboard) -> List<Step> {
  costs = costs_to_finish(bib, entry, keyboard)
  var steps = List<Step>(), place = 0, symbol = 0
  while place < bib.size or symbol < entry.size {
    invariant 0 <= place <= bib.size and steps.flat_map(step => step.places()) == bib[..place]
    invariant 0 <= symbol <= entry.size
      and steps.flat_map(step => step.symbols()) == entry[..symbol]
    invariant if entry == answer_to(bib) { place == symbol and steps.all(step => step.is_right()) }

    step = cheapest_step(bib[place..], entry[symbol..], costs, place, symbol, keyboard)
    place += step.places().size
    symbol += step.symbols().size
    steps.push(step)
  }

  steps
}

// For each place and symbol, the least that it costs to line up everything from there on.
type Costs = List<List<Int>>

fn costs_to_finish(bib: Bib, entry: Entry, keyboard: Keyboard) -> Costs {
  var costs = List.filled(bib.size + 1, List.filled(entry.size + 1, 0))
  for place in reverse 0..=bib.size {
    for symbol in reverse 0..=entry.size {
      if place == bib.size and symbol == entry.size { continue }
      step = cheapest_step(bib[place..], entry[symbol..], costs, place, symbol, keyboard)
      costs[place][symbol] = cost_by_way_of(step, costs, place, symbol, keyboard)
    }
  }

  costs
}

fn cost_by_way_of(step: Step, costs: Costs, place: Int, symbol: Int, keyboard: Keyboard) -> Int {
  step.cost(keyboard) + costs[place + step.places().size][symbol + step.symbols().size]
}

fn cheapest_step(
  places: [Place],
  symbols: [Symbol],
  costs: Costs,
  place: Int,
  symbol: Int,
  keyboard: Keyboard,
) -> Step {
  first_steps(places, symbols).min_by(step => cost_by_way_of(step, costs, place, symbol, keyboard))
    else panic("something is left to line up")
}

// The ways that a lineup could begin, with the one that wins a tie first.
fn first_steps(places: [Place], symbols: [Symbol]) -> List<Step> {
  claim every step in result {
    places.starts_with(step.places()) and symbols.starts_with(step.symbols())
  }

  var steps = List<Step>()
  if places.first() is some(place) and symbols.first() is some(symbol) {
    // Unless all the rest is right too, a right answer may be for the next place, as in 41 for 441.
    if symbols == answer_to(places.list()) { return [:typed(place, symbol)] }
    if places.get(1) is some(next) and symbols.starts_with([next.answer(), place.answer()]) {
      steps.push(:swapped(place, next))
    }

    steps.push(:typed(place, symbol))
  }

  if places.first() is some(place) { steps.push(:dropped(place)) }
  if symbols.first() is some(symbol) { steps.push(:extra(symbol)) }
  steps
}
