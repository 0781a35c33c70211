// Settles the floor that's in force on each list, and finds the pairs that those floors give.
import ./floors { Floor }
import ./pairing { Pairing, Rulings }
import ./project { Side }
import ./sieve { Sieve, most_matched }
import ./standings { longest_unpaired_run }
import ./stretches { Evidence }
import ./tremors { Tremor }

// Each floor that Automatic tries leaves at most this many tenths of the last one's clear tremors.
const tenths_kept = 7

// A long run without partners leaves so many times unverified that it's worth this many pairs.
const price_of_long_run = 3

// Each floor that's tried is one more chance for unrelated lists to agree. In simulations, that
// never made this many pairs.
const beyond_chance = 10

pub data Sifting { station: Sieve, neighbor: Sieve, pairing: Pairing }

pub fn Sifting.sieve(self, side: Side) -> edit Sieve {
  match side {
    :station => @station
    :neighbor => @neighbor
  }
}

// Whether each sieve is right for its list, and the pairs are the ones that the two give.
spec fn Sifting.is_of(self, evidence: Evidence, rulings: Rulings) -> Bool {
  @station.sorts(evidence.station, pinned_at(:station, rulings))
    and @neighbor.sorts(evidence.neighbor, pinned_at(:neighbor, rulings))
    and identical(@pairing, sieve.find_pairs(evidence, rulings, @station, @neighbor))
    and sieve.keeps_to(@pairing, rulings, @station, @neighbor)
}

// Whether the floor in force is the one that was set, unless that was left to the page.
pub spec fn obeys(sifted: Sieve, floor: Floor) -> Bool {
  match floor {
    :automatic => true
    :off => sifted.floor is none
    :at(strength) => identical(sifted.floor, some(strength))
  }
}

pub fn sift(
  evidence: Evidence,
  rulings: Rulings,
  station_floor: Floor,
  neighbor_floor: Floor,
) -> Sifting {
  claim result.is_of(evidence, rulings)
  claim obeys(result.station, station_floor) and obeys(result.neighbor, neighbor_floor)

  // Automatic gives a list of up to 5,000 a floor only if it has over twice as many tremors as the
  // other has clear ones, and the floor gives more pairs than none.
  claim if station_floor == :automatic
      and evidence.station.size <= 5000
      and result.station.floor is not none {
    whole = Sieve(evidence.station, none, pinned_at(:station, rulings))
    evidence.station.size > 2 * result.neighbor.is_faint.count(it => not it)
      and result.pairing.pairs.size
        > sieve.find_pairs(evidence, rulings, whole, result.neighbor).pairs.size
  }

  claim if neighbor_floor == :automatic
      and evidence.neighbor.size <= 5000
      and result.neighbor.floor is not none {
    whole = Sieve(evidence.neighbor, none, pinned_at(:neighbor, rulings))
    evidence.neighbor.size > 2 * result.station.is_faint.count(it => not it)
      and result.pairing.pairs.size
        > sieve.find_pairs(evidence, rulings, result.station, whole).pairs.size
  }

  station = first_sieve(evidence.station, station_floor, pinned_at(:station, rulings))
  neighbor = first_sieve(evidence.neighbor, neighbor_floor, pinned_at(:neighbor, rulings))
  first = Sifting {
    station,
    neighbor,
    pairing: sieve.find_pairs(evidence, rulings, station, neighbor),
  }

  if station_floor == :automatic and outnumbers(station, neighbor) {
    best_floor_for(:station, first, evidence, rulings)
  } else if neighbor_floor == :automatic and outnumbers(neighbor, station) {
    best_floor_for(:neighbor, first, evidence, rulings)
  } else {
    first
  }
}

pub fn pinned_at(side: Side, rulings: Rulings) -> List<Size> {
  rulings.pins.pairs.map(pin => if side == :station { pin.station } else { pin.neighbor })
}

// Before it has looked at any pairs, Automatic only brings a list within what can be matched.
fn first_sieve(tremors: [Tremor], floor: Floor, pinned: [Size]) -> Sieve {
  level = match floor {
    :automatic => floor_leaving(most_matched, tremors, pinned)
    :off => none
    :at(strength) => some(strength)
  }

  Sieve(tremors, level, pinned)
}

fn outnumbers(one: Sieve, other: Sieve) -> Bool { one.clear_count() > 2 * other.clear_count() }

// A list may be longer because its sensor hears more, or because it covers more days, and only the
// pairs can tell which. So this tries ever higher floors. Of those that give more pairs than
// `first`, it keeps the lowest with the most merit, since a high floor can hide a jump.
fn best_floor_for(side: Side, first: Sifting, evidence: Evidence, rulings: Rulings) -> Sifting {
  proved require first.is_of(evidence, rulings)

  claim result.is_raised_from(first, side, evidence, rulings)
  claim identical(result, first) or result.pairing.pairs.size > first.pairing.pairs.size

  tremors = if side == :station { evidence.station[..] } else { evidence.neighbor[..] }
  pinned = pinned_at(side, rulings)
  var tried = copy first, best = copy first, best_merit = Int.min_value()
  loop {
    invariant tried.is_raised_from(first, side, evidence, rulings)

    clear = tried.sieve(side).clear_count()
    raised = Sieve(tremors, floor_leaving(clear * tenths_kept / 10, tremors, pinned), pinned)

    // It's over once the floor can't rise, or leaves too few tremors to do better.
    if not (max(first.pairing.pairs.size, best_merit) < raised.clear_count() < clear) {
      return best
    }

    tried.sieve(side) = raised
    tried.pairing = sieve.find_pairs(evidence, rulings, tried.station, tried.neighbor)
    is_gain = tried.pairing.pairs.size > first.pairing.pairs.size and tried.is_convincing()
    if is_gain and tried.merit() > best_merit { (best, best_merit) = (copy tried, tried.merit()) }
  }
}

// Whether this is right for the lists, and has the other side's sieve as `first` has it.
spec fn Sifting.is_raised_from(
  self,
  first: Sifting,
  side: Side,
  evidence: Evidence,
  rulings: Rulings,
) -> Bool {
  @is_of(evidence, rulings)
    and if side == :station {
      identical(@neighbor, first.neighbor)
    } else {
      identical(@station, first.station)
    }
}

// A few pairs will do if they're most of the shorter list.
fn Sifting.is_convincing(self) -> Bool {
  shorter = min(@station.clear_count(), @neighbor.clear_count())
  @pairing.pairs.size >= beyond_chance or 2 * @pairing.pairs.size > shorter
}

fn Sifting.merit(self) -> Int {
  pairs = @pairing.pairs
  var merit: Int = pairs.size
  for next in 1..pairs.size {
    run = @station.clear_in(pairs[next - 1].station + 1, pairs[next].station)
    if run > longest_unpaired_run { merit -= price_of_long_run }
  }

  merit
}

// Returns the lowest of a list's strengths that leaves at most this many clear, or else its
// highest. It's none if that would leave every tremor clear.
fn floor_leaving(most_clear: Int, tremors: [Tremor], pinned: [Size]) -> F64? {
  if tremors.size <= most_clear { return none }
  var strengths = tremors.filter_map(tremor => tremor.strength)
  strengths.sort_with((a, b) => a < b)
  too_low = strengths.partition_point(it => Sieve(tremors, it, pinned).clear_count() > most_clear)
  floor = try strengths.get(min(too_low, strengths.size - 1))
  if Sieve(tremors, floor, pinned).faint_count() > 0 { floor } else { none }
}
