// Sorts a list's tremors into the faint and the clear, and pairs the clear ones.
import ./matching
import ./pairing { Pair, Pairing, Rulings }
import ./stretches { Evidence }
import ./tremors { Tremor }

// Matching compares every interval in one list with those in the other, so it needs a limit.
pub const most_matched = 5000

// What a floor makes of one list.
pub type Sieve {
  pub readonly floor: F64?,
  pub readonly is_faint: List<Bool>,
  // The positions of the tremors that are matched, in order: the first clear ones, and any pinned.
  pub readonly matched: List<Size>,
  // How many clear tremors come before each position, and before the end.
  clear_before: List<Size>,
}
  claim @clear_before.size == @is_faint.size + 1
  claim every at, count in @clear_before { count == @is_faint[..at].count(it => not it) }
  claim every at in @matched { at < @is_faint.size and not @is_faint[at] }

// Whether just the right tremors of this list are faint, and just the right ones are matched.
pub spec fn Sieve.sorts(self, tremors: [Tremor], pinned: [Size]) -> Bool {
  @is_faint.size == tremors.size and every at, tremor in tremors {
    is_weak = tremor.strength is some(strength) and @floor is some(floor) and strength < floor
    is_early = @is_faint[..at].count(it => not it) < 5000
    @is_faint[at] == (is_weak and not pinned.has(at))
      and @matched.has(at) == (pinned.has(at) or (is_early and not @is_faint[at]))
  }
}

// `pinned` has the positions of the list's tremors that are in a pin.
pub fn Sieve.new(tremors: [Tremor], floor: F64?, pinned: [Size]) -> Sieve {
  claim result.sorts(tremors, pinned) and identical(result.floor, floor)

  var is_faint = List<Bool>(), matched = List<Size>(), clear_before: List<Size> = [0]
  for at, tremor in tremors {
    is_clear = not is_below(tremor, floor) or pinned.has(at)
    if (is_clear and clear_before[at] < most_matched) or pinned.has(at) { matched.push(at) }
    is_faint.push(not is_clear)
    clear_before.push(clear_before[at] + if is_clear { 1 } else { 0 })
  }

  Sieve { floor, is_faint, matched, clear_before }
}

fn is_below(tremor: Tremor, floor: F64?) -> Bool {
  tremor.strength is some(strength) and floor is some(least) and strength < least
}

// Counts the clear tremors from one position up to another, which is left out.
pub fn Sieve.clear_in(self, from: Int, to: Int) -> Int {
  claim if from <= to { result == @is_faint[from..to].count(it => not it) }

  @clear_before[to] - @clear_before[from]
}

pub fn Sieve.clear_count(self) -> Int { @clear_in(0, @is_faint.size) }

pub fn Sieve.faint_count(self) -> Int {
  claim result == @is_faint.count(it => it)

  @is_faint.size - @clear_count()
}

// Counts the clear tremors that are past the limit.
pub fn Sieve.unmatched_count(self) -> Int { @clear_count() - @matched.size }

pub fn Sieve.matched_of(self, tremors: [Tremor]) -> List<Tremor> { @matched.map(at => tremors[at]) }

// Returns a tremor's position among those that are matched.
fn Sieve.place_of(self, at: Size) -> Size? {
  place = @matched.partition_point(other => other < at)
  if @matched.get(place) == at { place } else { none }
}

// Whether every pin is a pair, and every other pair is of two matched tremors and isn't ruled out.
pub spec fn keeps_to(pairing: Pairing, rulings: Rulings, station: Sieve, neighbor: Sieve) -> Bool {
  (every pin in rulings.pins.pairs { pairing.pairs.has(pin) }) and every pair in pairing.pairs {
    rulings.pins.pairs.has(pair)
      or (station.matched.has(pair.station)
        and neighbor.matched.has(pair.neighbor)
        and not rulings.bars.has(pair))
  }
}

// The matching is given the matched tremors as lists of their own, so no other can sway it.
pub fn find_pairs(
  evidence: Evidence,
  rulings: Rulings,
  station: Sieve,
  neighbor: Sieve,
) -> Pairing {
  claim keeps_to(result, rulings, station, neighbor)

  shortlists = Evidence {
    station: station.matched_of(evidence.station),
    neighbor: neighbor.matched_of(evidence.neighbor),
    settings: evidence.settings,
  }

  found = matching.find_pairs(shortlists, narrowed(rulings, station, neighbor))
  rulings.settle(found.pairs.map(pair => Pair {
    station: station.matched[pair.station],
    neighbor: neighbor.matched[pair.neighbor],
  }))
}

// Whatever the stamps and strengths of the tremors that aren't matched, the pairs are the same.
pub proof fn others_have_no_say(
  one: Evidence,
  other: Evidence,
  rulings: Rulings,
  station: Sieve,
  neighbor: Sieve,
) {
  require identical(one.settings, other.settings)
  require every at in station.matched { identical(one.station.get(at), other.station.get(at)) }
  require every at in neighbor.matched { identical(one.neighbor.get(at), other.neighbor.get(at)) }

  claim if find_pairs(one, rulings, station, neighbor) returns these {
    if find_pairs(other, rulings, station, neighbor) returns those { these == those }
  }
}

// Returns the rulings on matched tremors, by their positions among those.
fn narrowed(rulings: Rulings, station: Sieve, neighbor: Sieve) -> Rulings {
  var kept = Rulings {}
  for pin in rulings.pins.pairs {
    kept.pins.add(placed(pin, station, neighbor) else panic("a pinned tremor isn't matched"))
  }

  for bar in rulings.bars {
    if placed(bar, station, neighbor) is some(pair) { kept.bars.add(pair) }
  }

  kept
}

fn placed(pair: Pair, station: Sieve, neighbor: Sieve) -> Pair? {
  Pair {
    station: try station.place_of(pair.station),
    neighbor: try neighbor.place_of(pair.neighbor),
  }
}
