// Gives each of the station's tremors its true time, an uncertainty, and how far to trust them.
import ./estimates { Estimate, by_line, whole }
import ./order { Proposal }
import ./pairing { Pair, Pairing }
import ./sieve { Sieve }
import ./splits
import ./stretches { Evidence, Stretch, are_in_order, break_between }

// A longer run of clear tremors without partners could hide a jump that was later undone.
pub const longest_unpaired_run = 20

pub table Standing  | reason: Str {
  verified          | ""
  few_pairs         | "too few pairs"
  between_stretches | "between two stretches"
  far_from_pairs    | "no pairs around it"
  out_of_order      | "out of order"
  next_to_jump      | "next to a jump"
  shown_twice       | "stamp shown twice"
}

// The time and its uncertainty either way are in milliseconds.
pub data Correction { time: Int, uncertainty: Int, standing: Standing }

pub fn Correction.of(estimate: Estimate, standing: Standing) -> Correction {
  Correction { time: estimate.time, uncertainty: estimate.uncertainty, standing }
}

pub fn Correction.estimate(self) -> Estimate { Estimate { time: @time, uncertainty: @uncertainty } }

// Whether a stretch that has enough pairs has one at or before this tremor, and one at or after it.
pub spec fn is_supported(station: Int, stretches: [Stretch], fewest_pairs: Int) -> Bool {
  any stretch in stretches {
    stretch.pairs.size >= fewest_pairs
      and stretch.pairs[0].station <= station <= stretch.pairs[stretch.pairs.size - 1].station
  }
}

// Whether a tremor within a stretch was corrected by that stretch's line. If it then had to be
// moved to keep the order, its uncertainty has grown by as much, and it grows further only as far
// as an overlap needs. A jump, and then a stamp that was shown twice, is given as the reason only
// for a time that would otherwise be verified.
pub spec fn follows(
  stretch: Stretch,
  at: Int,
  given: Correction,
  stretches: [Stretch],
  pins: Pairing,
  is_faint: [Bool],
  evidence: Evidence,
) -> Bool {
  on_line = by_line(at, stretch.line, evidence)
  moved = (given.time - on_line.time).abs()
  is_sound = is_vouched_for(at, stretch, is_faint, evidence) and moved <= on_line.uncertainty
  is_by_jump = is_next_to_jump(at, stretches, pins, evidence)
  is_twice = is_alone(at, stretches) and is_in_any_overlap(at, stretches, evidence)
  is_widened = is_twice
    and given.uncertainty > on_line.uncertainty + moved
    and just_reaches_a_side(at, given, stretches, evidence)
  (given.uncertainty == on_line.uncertainty + moved or is_widened)
    and (given.standing == :verified) == (is_sound and not is_by_jump and not is_twice)
    and (given.standing == :next_to_jump) == (is_sound and is_by_jump)
    and (given.standing == :shown_twice) == (is_sound and not is_by_jump and is_twice)
}

// The stretch has enough pairs, and the tremor either has a partner, or has a stamp that's in order
// and is in a gap between pairs that has at most 20 clear tremors and can't hide a jump.
spec fn is_vouched_for(at: Int, stretch: Stretch, is_faint: [Bool], evidence: Evidence) -> Bool {
  (pairs, tremors) = (stretch.pairs, evidence.station)
  is_paired = any pair in pairs { pair.station == at }
  is_in_short_run = any next in 1..pairs.size {
    pairs[next - 1].station < at < pairs[next].station <= is_faint.size
      and is_faint[pairs[next - 1].station + 1..pairs[next].station].count(it => not it) <= 20
      and is_bridged(pairs[next - 1], pairs[next], stretch, evidence)
  }

  is_in_order = 0 < at < tremors.size - 1
    and tremors[at - 1].stamp <= tremors[at].stamp <= tremors[at + 1].stamp
  pairs.size >= evidence.settings.fewest_pairs and (is_paired or (is_in_short_run and is_in_order))
}

// A gap is no longer than the rest of its stretch, or else too short for drift to matter.
spec fn is_bridged(from: Pair, to: Pair, stretch: Stretch, evidence: Evidence) -> Bool {
  (tremors, settings) = (evidence.station, evidence.settings)

  // A claim has to make sense for any stretch, even one that isn't from these lists.
  if [stretch.first(), from, to, stretch.last()].any(it => it.station >= tremors.size) {
    return false
  }

  gap = tremors[to.station].stamp - tremors[from.station].stamp
  before = tremors[from.station].stamp - tremors[stretch.first().station].stamp
  after = tremors[stretch.last().station].stamp - tremors[to.station].stamp
  gap <= before + after or not (F64(gap) * settings.steepest_slope() > settings.spread_ms())
}

// The pair that's nearest a jump may be chance, so unless it's pinned, nothing vouches for it or
// for the tremors between it and the next pair of its stretch.
pub spec fn is_next_to_jump(
  at: Int,
  stretches: [Stretch],
  pins: Pairing,
  evidence: Evidence,
) -> Bool {
  any next in 1..stretches.size {
    (before, after) = (stretches[next - 1], stretches[next])
    is_jump_between(before, after, evidence)
      and (rests_on(before.last(), at, before, pins) or rests_on(after.first(), at, after, pins))
  }
}

pub spec fn is_jump_between(before: Stretch, after: Stretch, evidence: Evidence) -> Bool {
  // A claim has to make sense for any stretches, even ones that aren't from these lists.
  are_listed = every pair in [before.last(), after.first()] {
    pair.station < evidence.station.size and pair.neighbor < evidence.neighbor.size
  }

  are_listed and break_between(before, after, evidence) is :jump(_)
}

// Whether a pair isn't pinned, and no other pair of its stretch is between it and this tremor.
spec fn rests_on(outermost: Pair, at: Int, stretch: Stretch, pins: Pairing) -> Bool {
  (from, to) = (min(at, outermost.station), max(at, outermost.station))
  stretch.spans(at)
    and not pins.pairs.has(outermost)
    and every pair in stretch.pairs { pair == outermost or not (from <= pair.station <= to) }
}

// A list that never steps back may have been sorted, and then a tremor's place in it doesn't say
// which side of a jump back it's from. This is whether the clock could have shown its stamp on
// both.
pub spec fn is_in_overlap(at: Int, before: Stretch, after: Stretch, evidence: Evidence) -> Bool {
  opaque

  tremors = evidence.station
  (every next in 1..tremors.size { tremors[next - 1].stamp <= tremors[next].stamp })
    and 0 <= at < tremors.size
    and is_jump_between(before, after, evidence)
    and break_between(before, after, evidence) is :jump(size)
    and size < 0.0
    and tremors[before.last().station].stamp - whole(size.abs().round()) <= tremors[at].stamp
    and tremors[at].stamp <= tremors[after.first().station].stamp + whole(size.abs().round())
}

pub spec fn is_alone(at: Int, stretches: [Stretch]) -> Bool {
  every stretch in stretches {
    every pair in stretch.pairs { pair.station != at }
  }
}

spec fn is_in_any_overlap(at: Int, stretches: [Stretch], evidence: Evidence) -> Bool {
  any next in 1..stretches.size {
    is_in_overlap(at, stretches[next - 1], stretches[next], evidence)
  }
}

spec fn just_reaches_a_side(
  at: Int,
  given: Correction,
  stretches: [Stretch],
  evidence: Evidence,
) -> Bool {
  any next in 1..stretches.size {
    (before, after) = (stretches[next - 1], stretches[next])
    is_in_overlap(at, before, after, evidence)
      and (given.estimate().just_takes_in(by_line(at, before.line, evidence))
        or given.estimate().just_takes_in(by_line(at, after.line, evidence)))
  }
}

// With no stretches there's nothing to correct by, so the result is empty. `sieve` is the
// station's.
pub fn correct(
  stretches: [Stretch],
  pins: Pairing,
  sieve: Sieve,
  evidence: Evidence,
) -> List<Correction> {
  proved require are_in_order(stretches)

  claim result.size == if stretches.is_empty() { 0 } else { evidence.station.size }
  claim every later in 0..result.size {
    every earlier in 0..later { result[earlier].time < result[later].time }
  }

  claim every at, correction in result {
    if correction.standing == :verified {
      is_supported(at, stretches, evidence.settings.fewest_pairs)
    }
  }

  claim every stretch in stretches {
    every at, correction in result {
      if stretch.spans(at) {
        follows(stretch, at, correction, stretches, pins, sieve.is_faint, evidence)
      }
    }
  }

  claim every next in 1..stretches.size {
    every at, correction in result {
      if stretches[next - 1].last().station < at < stretches[next].first().station {
        splits.allows_for_both(
          correction.estimate(),
          at,
          stretches[next - 1],
          stretches[next],
          evidence,
        )
      }
    }
  }

  claim every next in 1..stretches.size {
    (before, after) = (stretches[next - 1], stretches[next])
    every at, correction in result {
      if is_alone(at, stretches) and is_in_overlap(at, before, after, evidence) {
        correction.standing != :verified
          and correction.estimate().takes_in(by_line(at, before.line, evidence))
          and correction.estimate().takes_in(by_line(at, after.line, evidence))
      }
    }
  }

  if stretches.is_empty() { return [] }
  split_at = List.filled_by(
    stretches.size - 1,
    at => splits.likeliest(stretches[at], stretches[at + 1], evidence),
  )
  drafts =
    List.filled_by(evidence.station.size, at => estimate(at, stretches, split_at, sieve, evidence))
  times =
    order.keep(drafts.map(it => Proposal { time: it.correction.time, is_anchored: it.is_paired }))

  overlaps = find_overlaps(stretches, evidence)
  List.filled_by(times.size, at => {
    draft = drafts[at].correction
    standing: Standing = if draft.estimate().reaches(times[at]) {
      draft.standing
    } else {
      :out_of_order
    }

    var found = Correction.of(draft.estimate().moved_to(times[at]), standing)
    if found.standing == :verified and borders_jump(at, stretches, pins, evidence) {
      found.standing = :next_to_jump
    }

    if not drafts[at].is_paired { found.allow_for_overlaps(at, overlaps, stretches, evidence) }
    prove every stretch in stretches {
      if stretch.spans(at) {
        follows(stretch, at, found, stretches, pins, sieve.is_faint, evidence)
      }
    }

    found
  })
}

// The stamps, ends included, that the clock may have shown both before and after a jump back.
data Overlap { from: Int, to: Int }

fn holds(overlap: Overlap?, stamp: Int) -> Bool {
  overlap is some(it) and it.from <= stamp <= it.to
}

// Whether the list has, at the place of each stretch, the overlap of the break that it begins with.
spec fn are_overlaps_of(overlaps: [Overlap?], stretches: [Stretch], evidence: Evidence) -> Bool {
  overlaps.size == stretches.size and every next in 1..stretches.size {
    every at, tremor in evidence.station {
      holds(overlaps[next], tremor.stamp)
        == is_in_overlap(at, stretches[next - 1], stretches[next], evidence)
    }
  }
}

fn find_overlaps(stretches: [Stretch], evidence: Evidence) -> List<Overlap?> {
  claim are_overlaps_of(result, stretches, evidence)

  // A list that steps back has kept the order of recording, which tells the two sides apart.
  for at in 1..evidence.station.size {
    if steps_back(at, evidence) { return List.filled(stretches.size, none) }
  }

  List.filled_by(stretches.size, next => if next == 0 {
    none
  } else {
    overlap_between(stretches[next - 1], stretches[next], evidence)
  })
}

fn overlap_between(before: Stretch, after: Stretch, evidence: Evidence) -> Overlap? {
  if break_between(before, after, evidence) is :jump(size) and size < 0.0 {
    length = whole(size.abs().round())
    return Overlap {
      from: evidence.station[before.last().station].stamp - length,
      to: evidence.station[after.first().station].stamp + length,
    }
  }

  none
}

fn Correction.allow_for_overlaps(
  edit self,
  at: Size,
  overlaps: [Overlap?],
  stretches: [Stretch],
  evidence: Evidence,
) {
  proved require are_overlaps_of(overlaps, stretches, evidence) and at < evidence.station.size

  spec is_twice = is_in_any_overlap(at, stretches, evidence)
  claim @time == old @time
  claim @standing
    == if is_twice and old @standing == :verified { :shown_twice } else { old @standing }
  claim @uncertainty == old @uncertainty
    or (@uncertainty > old @uncertainty and just_reaches_a_side(at, self, stretches, evidence))
  claim every next in 1..stretches.size {
    (before, after) = (stretches[next - 1], stretches[next])
    if is_in_overlap(at, before, after, evidence) {
      @estimate().takes_in(by_line(at, before.line, evidence))
        and @estimate().takes_in(by_line(at, after.line, evidence))
    }
  }

  for next in 1..stretches.size {
    // The time stays and the uncertainty only grows, so it still takes in the earlier overlaps.
    invariant @time == old @time
    invariant every done in 1..next {
      (before, after) = (stretches[done - 1], stretches[done])
      if is_in_overlap(at, before, after, evidence) {
        @estimate().takes_in(by_line(at, before.line, evidence))
          and @estimate().takes_in(by_line(at, after.line, evidence))
      }
    }

    if not holds(overlaps[next], evidence.station[at].stamp) { continue }
    if @standing == :verified { @standing = :shown_twice }
    early = by_line(at, stretches[next - 1].line, evidence)
    late = by_line(at, stretches[next].line, evidence)
    @uncertainty = @estimate().widened_for(early).widened_for(late).uncertainty
  }
}

fn borders_jump(at: Size, stretches: [Stretch], pins: Pairing, evidence: Evidence) -> Bool {
  proved require are_in_order(stretches)

  claim result == is_next_to_jump(at, stretches, pins, evidence)

  begun = stretches.partition_point(stretch => stretch.first().station <= at)
  if begun == 0 or at > stretches[begun - 1].last().station { return false }
  stretch = stretches[begun - 1]
  pairs = stretch.pairs
  is_just_after = begun > 1
    and (pairs.size == 1 or at < pairs[1].station)
    and not pins.has(stretch.first())
    and break_between(stretches[begun - 2], stretch, evidence) is :jump(_)
  is_just_before = begun < stretches.size
    and (pairs.size == 1 or at > pairs[pairs.size - 2].station)
    and not pins.has(stretch.last())
    and break_between(stretch, stretches[begun], evidence) is :jump(_)
  is_just_after or is_just_before
}

data Draft { correction: Correction, is_paired: Bool = false }

fn estimate(
  at: Size,
  stretches: [Stretch],
  split_at: [Int],
  sieve: Sieve,
  evidence: Evidence,
) -> Draft {
  proved require are_in_order(stretches)

  claim result.is_paired == not is_alone(at, stretches)
  claim every stretch in stretches {
    if stretch.spans(at) { result == within(at, stretch, sieve, evidence) }
  }

  claim every next in 1..stretches.size {
    if stretches[next - 1].last().station < at < stretches[next].first().station {
      splits.allows_for_both(
        result.correction.estimate(),
        at,
        stretches[next - 1],
        stretches[next],
        evidence,
      )
    }
  }

  claim if result.correction.standing == :verified {
    is_supported(at, stretches, evidence.settings.fewest_pairs)
  }

  begun = stretches.partition_point(stretch => stretch.first().station <= at)
  nearest = stretches[max(0, begun - 1)]
  if nearest.first().station <= at <= nearest.last().station {
    return within(at, nearest, sieve, evidence)
  }

  if 0 < begun < stretches.size {
    return Draft {
      correction: Correction.of(
        splits.estimate(at, nearest, stretches[begun], split_at[begun - 1], evidence),
        :between_stretches,
      ),
    }
  }

  Draft { correction: Correction.of(by_line(at, nearest.line, evidence), :far_from_pairs) }
}

fn within(at: Size, stretch: Stretch, sieve: Sieve, evidence: Evidence) -> Draft {
  claim if are_in_order([stretch]) and stretch.spans(at) {
    (result.correction.standing == :verified)
      == is_vouched_for(at, stretch, sieve.is_faint, evidence)
  }

  next = stretch.pairs.partition_point(pair => pair.station < at)
  is_paired = stretch.pairs[next].station == at
  standing: Standing = if not stretch.is_verified(evidence.settings) {
    :few_pairs
  } else if is_paired {
    :verified
  } else if sieve.clear_in(stretch.pairs[next - 1].station + 1, stretch.pairs[next].station)
        > longest_unpaired_run
      or could_hide_jump(stretch, next, evidence) {
    :far_from_pairs
  } else if steps_back(at, evidence) or steps_back(at + 1, evidence) {
    :out_of_order
  } else {
    :verified
  }

  Draft { correction: Correction.of(by_line(at, stretch.line, evidence), standing), is_paired }
}

// If the gap before this pair is most of the stretch, the line just joins its two ends, and a jump
// there passes for drift. That matters once the clock can drift by more than travel times differ.
fn could_hide_jump(stretch: Stretch, next: Int, evidence: Evidence) -> Bool {
  claim result == not is_bridged(stretch.pairs[next - 1], stretch.pairs[next], stretch, evidence)

  (tremors, settings) = (evidence.station, evidence.settings)
  gap = tremors[stretch.pairs[next].station].stamp - tremors[stretch.pairs[next - 1].station].stamp
  length = tremors[stretch.last().station].stamp - tremors[stretch.first().station].stamp
  2 * gap > length and F64(gap) * settings.steepest_slope() > settings.spread_ms()
}

// Whether this tremor's stamp is earlier than the one before it.
fn steps_back(at: Int, evidence: Evidence) -> Bool {
  evidence.station[at].stamp < evidence.station[at - 1].stamp
}
