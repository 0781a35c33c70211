// The jumps of the clock, and the tremors that are next to one.
import ./fit { Fit }
import ./pairing { Pair, Pairing }
import ./stretches { Evidence, Stretch, are_in_order, break_between }

// `length` is a whole number of milliseconds, so that the fit's rounding can't decide a tie.
pub data Jump { length: F64, is_back: Bool }

// It's none if the clock only changed pace.
pub fn between(before: Stretch, after: Stretch, evidence: Evidence) -> Jump? {
  :jump(size) = break_between(before, after, evidence) else return none
  Jump { length: size.abs().round(), is_back: size < 0.0 }
}

// The pair that's nearest a jump may be chance, so unless it's pinned, nothing vouches for it or
// for the tremors between it and the next pair of its stretch. This tremor is within the stretch
// at `place`.
pub fn borders_jump(at: Size, place: Size, fit: Fit) -> Bool {
  proved require are_in_order(fit.stretches)
  proved require place < fit.stretches.size and fit.stretches[place].spans(at)

  claim result == is_next_to_jump(at, fit)

  stretch = fit.stretches[place]
  pairs = stretch.pairs
  is_just_after = place > 0
    and (pairs.size == 1 or at < pairs[1].station)
    and not fit.pins.has(stretch.first())
    and break_between(fit.stretches[place - 1], stretch, fit.evidence) is :jump(_)
  is_just_before = place + 1 < fit.stretches.size
    and (pairs.size == 1 or at > pairs[pairs.size - 2].station)
    and not fit.pins.has(stretch.last())
    and break_between(stretch, fit.stretches[place + 1], fit.evidence) is :jump(_)
  is_just_after or is_just_before
}

pub spec fn is_next_to_jump(at: Int, fit: Fit) -> Bool {
  any next in 1..fit.stretches.size {
    (before, after) = (fit.stretches[next - 1], fit.stretches[next])
    is_jump_between(before, after, fit.evidence)
      and (rests_on(before.last(), at, before, fit.pins)
        or rests_on(after.first(), at, after, fit.pins))
  }
}

pub spec fn is_jump_between(before: Stretch, after: Stretch, evidence: Evidence) -> Bool {
  // A claim has to make sense for any stretches, even ones that aren't from these lists.
  are_listed = every pair in [before.last(), after.first()] {
    pair.station < evidence.station.size and pair.neighbor < evidence.neighbor.size
  }

  are_listed and break_between(before, after, evidence) is :jump(_)
}

// Whether a pair isn't pinned, and no other pair of its stretch is between it and this tremor.
spec fn rests_on(outermost: Pair, at: Int, stretch: Stretch, pins: Pairing) -> Bool {
  (from, to) = (min(at, outermost.station), max(at, outermost.station))
  stretch.spans(at)
    and not pins.pairs.has(outermost)
    and every pair in stretch.pairs { pair == outermost or not (from <= pair.station <= to) }
}
