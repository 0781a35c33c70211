// All that the correction of a time goes by, and where a tremor lies among the stretches.
import ./pairing { Pairing }
import ./sieve { Sieve }
import ./stretches { Evidence, Stretch, are_in_order }

// The stretches, and what they were made from. `sieve` is the station's.
pub data Fit {
  stretches: [Stretch],
  pairing: read Pairing,
  pins: read Pairing,
  sieve: read Sieve,
  evidence: read Evidence,
}

// Whether the stretches are in order, and have just the pairing's pairs.
pub spec fn Fit.is_sound(self) -> Bool {
  are_in_order(@stretches) and @stretches.flat_map(stretch => stretch.pairs) == @pairing.pairs
}

pub fn Fit.is_paired(self, at: Size) -> Bool {
  claim result == @pairing.has_partner(at)

  @pairing.partner_of_station(at) is not none
}

// Each case has the position of a stretch. A tremor is `outside` if it's before the first pair of
// all, or after the last.
pub type Place = within(stretch: Size) | between(next: Size) | outside(nearest: Size)

pub fn Fit.place_of(self, at: Size) -> Place {
  proved require are_in_order(@stretches)

  claim every i, stretch in @stretches { (result == :within(i)) == stretch.spans(at) }
  claim every next in 1..@stretches.size {
    (result == :between(next))
      == (@stretches[next - 1].last().station < at < @stretches[next].first().station)
  }

  begun = @stretches.partition_point(stretch => stretch.first().station <= at)
  if begun == 0 { return :outside(0) }
  if at <= @stretches[begun - 1].last().station { return :within(begun - 1) }
  if begun < @stretches.size { :between(begun) } else { :outside(begun - 1) }
}
