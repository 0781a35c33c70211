// Whether a corrected time is verified, and if it isn't, why not.
import ./fit { Fit }
import ./jumps { borders_jump, is_next_to_jump }
import ./overlaps { is_shown_twice }
import ./pairing { Pair }
import ./stretches { Evidence, Stretch }

// A longer run of clear tremors without partners could hide a jump that was later undone.
pub const longest_unpaired_run = 20

pub table Standing  | reason: Str {
  verified          | ""
  few_pairs         | "too few pairs"
  between_stretches | "between two stretches"
  far_from_pairs    | "no pairs around it"
  out_of_order      | "out of order"
  next_to_jump      | "next to a jump"
  shown_twice       | "stamp shown twice"
}

// The first reason that applies is the one that's given. A time is pushed out if keeping the order
// has moved it by more than its uncertainty.
pub fn judge(at: Size, is_pushed_out: Bool, is_twice: Bool, fit: Fit) -> Standing {
  proved require fit.is_sound() and is_twice == is_shown_twice(at, fit)

  claim every stretch in fit.stretches {
    if stretch.spans(at) { result.is_right_for(at, is_pushed_out, stretch, fit) }
  }

  claim if result == :verified {
    not is_twice and is_supported(at, fit.stretches, fit.evidence.settings.fewest_pairs)
  }

  if is_pushed_out { return :out_of_order }
  place = match fit.place_of(at) {
    :within(stretch) => stretch
    :between(_) => return :between_stretches
    :outside(_) => return :far_from_pairs
  }

  if fault_within(at, place, fit) is some(fault) { return fault }
  if borders_jump(at, place, fit) { return :next_to_jump }
  if is_twice { :shown_twice } else { :verified }
}

// Returns why the stretch at `place` can't vouch for a tremor within it, or none if it can.
fn fault_within(at: Size, place: Size, fit: Fit) -> Standing? {
  proved require fit.is_sound() and place < fit.stretches.size and fit.stretches[place].spans(at)

  claim (result is none) == is_vouched_for(at, fit.stretches[place], fit)
  claim result is none | some(:few_pairs | :far_from_pairs | :out_of_order)

  stretch = fit.stretches[place]
  if not stretch.is_verified(fit.evidence.settings) { return :few_pairs }
  next = stretch.pairs.partition_point(pair => pair.station < at)
  if stretch.pairs[next].station == at { return none }
  run = fit.sieve.clear_in(stretch.pairs[next - 1].station + 1, stretch.pairs[next].station)
  if run > longest_unpaired_run or could_hide_jump(stretch, next, fit.evidence) {
    return :far_from_pairs
  }

  if fit.evidence.steps_back(at) or fit.evidence.steps_back(at + 1) { :out_of_order } else { none }
}

// If the gap before this pair is most of the stretch, the line just joins its two ends, and a jump
// there passes for drift. That matters once the clock can drift by more than travel times differ.
fn could_hide_jump(stretch: Stretch, next: Int, evidence: Evidence) -> Bool {
  claim result == not is_bridged(stretch.pairs[next - 1], stretch.pairs[next], stretch, evidence)

  (tremors, settings) = (evidence.station, evidence.settings)
  gap = tremors[stretch.pairs[next].station].stamp - tremors[stretch.pairs[next - 1].station].stamp
  length = tremors[stretch.last().station].stamp - tremors[stretch.first().station].stamp
  2 * gap > length and F64(gap) * settings.steepest_slope() > settings.spread_ms()
}

// Whether a stretch that has enough pairs has one at or before this tremor, and one at or after it.
pub spec fn is_supported(station: Int, stretches: [Stretch], fewest_pairs: Int) -> Bool {
  any stretch in stretches {
    stretch.pairs.size >= fewest_pairs
      and stretch.pairs[0].station <= station <= stretch.pairs[stretch.pairs.size - 1].station
  }
}

// For a tremor within this stretch. A jump, and then a stamp that was shown twice, is given as the
// reason only for a time that would otherwise be verified.
pub spec fn Standing.is_right_for(
  self,
  at: Int,
  is_pushed_out: Bool,
  stretch: Stretch,
  fit: Fit,
) -> Bool {
  is_sound = is_vouched_for(at, stretch, fit) and not is_pushed_out
  (is_by_jump, is_twice) = (is_next_to_jump(at, fit), is_shown_twice(at, fit))
  (self == :verified) == (is_sound and not is_by_jump and not is_twice)
    and (self == :next_to_jump) == (is_sound and is_by_jump)
    and (self == :shown_twice) == (is_sound and not is_by_jump and is_twice)
}

// The stretch has enough pairs, and the tremor either has a partner, or has a stamp that's in order
// and is in a gap between pairs that has at most 20 clear tremors and can't hide a jump.
spec fn is_vouched_for(at: Int, stretch: Stretch, fit: Fit) -> Bool {
  (pairs, tremors, is_faint) = (stretch.pairs, fit.evidence.station, fit.sieve.is_faint)
  is_in_short_run = any next in 1..pairs.size {
    pairs[next - 1].station < at < pairs[next].station <= is_faint.size
      and is_faint[pairs[next - 1].station + 1..pairs[next].station].count(it => not it) <= 20
      and is_bridged(pairs[next - 1], pairs[next], stretch, fit.evidence)
  }

  is_in_order = 0 < at < tremors.size - 1
    and tremors[at - 1].stamp <= tremors[at].stamp <= tremors[at + 1].stamp
  pairs.size >= fit.evidence.settings.fewest_pairs
    and (fit.pairing.has_partner(at) or (is_in_short_run and is_in_order))
}

// A gap is no longer than the rest of its stretch, or else too short for drift to matter.
spec fn is_bridged(from: Pair, to: Pair, stretch: Stretch, evidence: Evidence) -> Bool {
  (tremors, settings) = (evidence.station, evidence.settings)

  // A claim has to make sense for any stretch, even one that isn't from these lists.
  if [stretch.first(), from, to, stretch.last()].any(it => it.station >= tremors.size) {
    return false
  }

  gap = tremors[to.station].stamp - tremors[from.station].stamp
  before = tremors[from.station].stamp - tremors[stretch.first().station].stamp
  after = tremors[stretch.last().station].stamp - tremors[to.station].stamp
  gap <= before + after or not (F64(gap) * settings.steepest_slope() > settings.spread_ms())
}
