// Finds the pairs. Rhythm gives a first set, and lines through those show where to look for the
// rest, and which of the first were chance.
import ./chance
import ./pairing { Pair, Pairing, Rulings }
import ./rhythm
import ./stretches { Evidence, Stretch }
import ./tremors { Tremor }

const rounds = 3

// How many tremors past either end of a stretch are tried in each round.
const reach = 8

pub fn find_pairs(evidence: Evidence, rulings: Rulings) -> Pairing {
  claim every pin in rulings.pins.pairs { result.pairs.has(pin) }
  claim every pair in result.pairs { rulings.pins.pairs.has(pair) or not rulings.bars.has(pair) }

  first = rhythm.propose(evidence.station, evidence.neighbor, rulings, evidence.settings)
  var pairing = rulings.settle(first)
  for _ in 0..rounds {
    better = rulings.settle(propose_along_lines(pairing, evidence, rulings.pins))
    if better == pairing { break }
    pairing = better
  }

  pairing
}

// A pair that's near a line. `miss` is how near, in milliseconds.
data Candidate { pair: Pair, miss: F64 }

// Returns proposals with the surest first: those inside a stretch, and then those beyond its ends.
fn propose_along_lines(pairing: Pairing, evidence: Evidence, pins: Pairing) -> List<Pair> {
  var inside = List<Candidate>(), beyond = List<Candidate>()
  for stretch in stretches.fit(pairing, evidence) {
    // One or two pairs that fit nothing round them are chance, unless the technician says not.
    if stretch.pairs.size < 3 and not stretch.pairs.any(pair => pins.has(pair)) { continue }
    inside.append(candidates_inside(stretch, evidence))
    beyond.append(candidates_beyond(stretch, evidence))
  }

  nearest_first(inside) + nearest_first(beyond)
}

fn nearest_first(take candidates: List<Candidate>) -> List<Pair> {
  candidates.sort_with((a, b) => a.miss < b.miss)
  candidates.map(candidate => candidate.pair)
}

fn candidates_inside(stretch: Stretch, evidence: Evidence) -> List<Candidate> {
  var found = List<Candidate>(), hits = 0.0, by_chance = 0.0
  for station in stretch.first().station..=stretch.last().station {
    look = look_for_partner(station, stretch, evidence)
    if not look.candidates.is_empty() { hits += 1.0 }
    by_chance += look.chance
    found.extend(look.candidates)
  }

  // In a swarm, any line passes near some tremors. Those mustn't make a wrong line look verified.
  // There's no allowance for stray hits, since a true stretch may have only a few tremors.
  if hits < chance.ceiling(by_chance) {
    found.retain(candidate => stretch.pairs.has(candidate.pair))
  }

  found
}

// The clock may have jumped just past a stretch, so the further out, the less is left to chance.
fn candidates_beyond(stretch: Stretch, evidence: Evidence) -> List<Candidate> {
  var found = List<Candidate>()
  for distance in 1..=reach {
    for station in [stretch.first().station - distance, stretch.last().station + distance] {
      if not (0 <= station < evidence.station.size) { continue }
      look = look_for_partner(station, stretch, evidence)
      if look.chance * F64(distance) < 0.05 { found.extend(look.candidates) }
    }
  }

  found
}

// `chance` is how likely it was that an unrelated tremor would be among the candidates.
data Look { candidates: List<Candidate>, chance: F64 }

fn look_for_partner(station: Size, stretch: Stretch, evidence: Evidence) -> Look {
  stamp = F64(evidence.station[station].stamp)
  expected = stretch.line.true_time(stamp) - evidence.settings.lag_ms()
  slack = 1.5 * evidence.settings.spread_ms() + stretch.line.margin_at(stamp)
  after = evidence.neighbor.partition_point(tremor => F64(tremor.stamp) < expected)

  // Only the tremors on either side of the expected time are worth trying.
  var candidates = List<Candidate>()
  for neighbor in max(0, after - 1)..min(after + 1, evidence.neighbor.size) {
    miss = (F64(evidence.neighbor[neighbor].stamp) - expected).abs()
    if miss <= slack {
      candidates.push(Candidate { pair: Pair { station, neighbor }, miss })
    }
  }

  Look { candidates, chance: min(1.0, 2.0 * slack / spacing_near(after, evidence.neighbor)) }
}

// Returns the mean time between the few tremors round this position.
pub fn spacing_near(at: Size, tremors: [Tremor]) -> F64 {
  (first, last) = (max(0, at - 3), min(at + 2, tremors.size - 1))
  if first >= last { return F64.infinity() }
  F64(tremors[last].stamp - tremors[first].stamp) / F64(last - first)
}
