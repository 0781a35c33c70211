// Which of the station's tremors are which of the neighbor's. The searches elsewhere only propose
// pairs. This file decides which are kept, so no search can break the rules about partners.

// One tremor as both stations heard it. Each field is a position in that station's list.
pub data Pair { station: Size, neighbor: Size }

pub fn Pair.is_before(self, other: Pair) -> Bool {
  @station < other.station and @neighbor < other.neighbor
}

// Two pairs clash if they share a tremor, or if the stations disagree about which came first.
pub fn Pair.clashes_with(self, other: Pair) -> Bool {
  claim result
    == (@station == other.station
      or @neighbor == other.neighbor
      or (@station < other.station) != (@neighbor < other.neighbor))

  not @is_before(other) and not other.is_before(self)
}

pub type Pairing { pub readonly pairs: List<Pair> }
  claim every later in 0..@pairs.size {
    every earlier in 0..later { @pairs[earlier].is_before(@pairs[later]) }
  }

pub fn Pairing.new() -> Pairing { Pairing { pairs: [] } }

// Returns how many pairs have a station's tremor that's earlier than this one.
pub fn Pairing.count_before(self, station: Int) -> Size {
  claim result <= @pairs.size
  claim every at, pair in @pairs { (at < result) == (pair.station < station) }

  @pairs.partition_point(pair => pair.station < station)
}

// Whether `add` would take this pair.
pub fn Pairing.has_room_for(self, pair: Pair) -> Bool {
  claim result == every other in @pairs { not pair.clashes_with(other) }

  at = @count_before(pair.station)
  (at == 0 or @pairs[at - 1].is_before(pair)) and (at == @pairs.size or pair.is_before(@pairs[at]))
}

// Adds a pair unless it clashes with one that's here. It never takes a pair away.
pub fn Pairing.add(edit self, pair: Pair) -> ignorable Bool {
  claim result == every other in old @pairs { not pair.clashes_with(other) }
  claim if result { @pairs.has(pair) } else { identical(self, old self) }
  claim every kept in old @pairs { @pairs.has(kept) }
  claim every now in @pairs { now == pair or (old @pairs).has(now) }

  if not @has_room_for(pair) { return false }
  @pairs.insert(@count_before(pair.station), pair)
  true
}

pub spec fn Pairing.has_partner(self, station: Int) -> Bool {
  any pair in @pairs { pair.station == station }
}

pub fn Pairing.partner_of_station(self, station: Int) -> Size? {
  claim if result is some(neighbor) {
    any pair in @pairs { pair.station == station and pair.neighbor == neighbor }
  } else {
    every pair in @pairs { pair.station != station }
  }

  pair = try @pairs.get(@count_before(station))
  if pair.station == station { pair.neighbor } else { none }
}

pub fn Pairing.partner_of_neighbor(self, neighbor: Int) -> Size? {
  claim if result is some(station) {
    any pair in @pairs { pair.station == station and pair.neighbor == neighbor }
  } else {
    every pair in @pairs { pair.neighbor != neighbor }
  }

  pair = try @pairs.get(@pairs.partition_point(pair => pair.neighbor < neighbor))
  if pair.neighbor == neighbor { pair.station } else { none }
}

pub fn Pairing.has(self, pair: Pair) -> Bool {
  claim result == @pairs.has(pair)

  @partner_of_station(pair.station) == pair.neighbor
}

// What the technician has decided, which outranks anything that a search finds.
pub data Rulings { pins: Pairing = Pairing(), bars: Set<Pair> = Set() }

// Starts with the pins, and takes each proposal in turn if there's still room for it.
pub fn Rulings.settle(self, proposals: [Pair]) -> Pairing {
  claim every pin in @pins.pairs { result.pairs.has(pin) }
  claim every pair in result.pairs {
    @pins.pairs.has(pair) or (proposals.has(pair) and not @bars.has(pair))
  }

  var pairing = @pins
  for pair in proposals {
    if not @bars.has(pair) { pairing.add(pair) }
  }

  pairing
}

// No tremor of either station is in two pairs.
pub proof fn has_one_partner_at_most(pairing: Pairing) {
  claim every i, one in pairing.pairs {
    every j, other in pairing.pairs {
      i == j or (one.station != other.station and one.neighbor != other.neighbor)
    }
  }
}
