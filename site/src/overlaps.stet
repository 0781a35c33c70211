// The stamps that the clock may have shown twice, before and after a jump back.
//
// A list that never steps back may have been sorted, and then a tremor's place in it doesn't say
// which side of the jump it's from.
import ./estimates { Estimate, by_line, whole }
import ./fit { Fit }
import ./jumps { is_jump_between }
import ./stretches { Evidence, Stretch, break_between }

// The ends are included.
pub data Overlap { from: Int, to: Int }

// Returns, for each stretch, the overlap of the break that it begins with.
pub fn find(fit: Fit) -> List<Overlap?> {
  claim are_those_of(result, fit)

  // A list that steps back has kept the order of recording, which tells the two sides apart.
  for at in 1..fit.evidence.station.size {
    if fit.evidence.steps_back(at) { return List.filled(fit.stretches.size, none) }
  }

  List.filled_by(fit.stretches.size, next => if next == 0 {
    none
  } else {
    overlap_between(fit.stretches[next - 1], fit.stretches[next], fit.evidence)
  })
}

fn overlap_between(before: Stretch, after: Stretch, evidence: Evidence) -> Overlap? {
  jump = try jumps.between(before, after, evidence)
  if not jump.is_back { return none }
  Overlap {
    from: evidence.station[before.last().station].stamp - whole(jump.length),
    to: evidence.station[after.first().station].stamp + whole(jump.length),
  }
}

fn holds(overlap: Overlap?, stamp: Int) -> Bool {
  overlap is some(it) and it.from <= stamp <= it.to
}

// A partner says which side a tremor is from, so only one without can be in doubt.
pub fn leave_in_doubt(overlaps: [Overlap?], at: Size, fit: Fit) -> Bool {
  proved require are_those_of(overlaps, fit) and at < fit.evidence.station.size

  claim result == is_shown_twice(at, fit)

  stamp = fit.evidence.station[at].stamp
  not fit.is_paired(at) and overlaps.any(overlap => holds(overlap, stamp))
}

// Widens a tremor's estimate for the lines on both sides of each overlap that it's in.
pub fn widen(estimate: Estimate, at: Size, overlaps: [Overlap?], fit: Fit) -> Estimate {
  proved require are_those_of(overlaps, fit) and at < fit.evidence.station.size

  claim result.time == estimate.time and result.takes_in(estimate)
  claim result == estimate or just_takes_in_a_side(result, at, fit)
  claim every next in 1..fit.stretches.size {
    allows_for_overlap(result, at, fit.stretches[next - 1], fit.stretches[next], fit.evidence)
  }

  var widened = estimate
  for next in 1..fit.stretches.size {
    // The time stays and the uncertainty only grows, so it still takes in the earlier overlaps.
    invariant every done in 1..next {
      allows_for_overlap(widened, at, fit.stretches[done - 1], fit.stretches[done], fit.evidence)
    }

    if not holds(overlaps[next], fit.evidence.station[at].stamp) { continue }
    widened = widened.widened_for(by_line(at, fit.stretches[next - 1].line, fit.evidence))
    widened = widened.widened_for(by_line(at, fit.stretches[next].line, fit.evidence))
  }

  widened
}

// Whether the list never steps back, and the clock could have shown this tremor's stamp on both
// sides of a jump back between these stretches.
pub spec fn is_in_overlap(at: Int, before: Stretch, after: Stretch, evidence: Evidence) -> Bool {
  opaque

  tremors = evidence.station
  (every next in 1..tremors.size { tremors[next - 1].stamp <= tremors[next].stamp })
    and 0 <= at < tremors.size
    and is_jump_between(before, after, evidence)
    and break_between(before, after, evidence) is :jump(size)
    and size < 0.0
    and tremors[before.last().station].stamp - whole(size.abs().round()) <= tremors[at].stamp
    and tremors[at].stamp <= tremors[after.first().station].stamp + whole(size.abs().round())
}

pub spec fn is_shown_twice(at: Int, fit: Fit) -> Bool {
  not fit.pairing.has_partner(at) and any next in 1..fit.stretches.size {
    is_in_overlap(at, fit.stretches[next - 1], fit.stretches[next], fit.evidence)
  }
}

// Whether, if the tremor is in this overlap, its uncertainty takes in the lines on both sides.
pub spec fn allows_for_overlap(
  given: Estimate,
  at: Int,
  before: Stretch,
  after: Stretch,
  evidence: Evidence,
) -> Bool {
  if is_in_overlap(at, before, after, evidence) {
    given.takes_in(by_line(at, before.line, evidence))
      and given.takes_in(by_line(at, after.line, evidence))
  }
}

pub spec fn just_takes_in_a_side(given: Estimate, at: Int, fit: Fit) -> Bool {
  any next in 1..fit.stretches.size {
    (before, after) = (fit.stretches[next - 1], fit.stretches[next])
    is_in_overlap(at, before, after, fit.evidence)
      and (given.just_takes_in(by_line(at, before.line, fit.evidence))
        or given.just_takes_in(by_line(at, after.line, fit.evidence)))
  }
}

// Whether these are the overlaps that `find` should give.
pub spec fn are_those_of(overlaps: [Overlap?], fit: Fit) -> Bool {
  overlaps.size == fit.stretches.size and every next, overlap in overlaps {
    every at, tremor in fit.evidence.station {
      holds(overlap, tremor.stamp)
        == (next > 0
          and is_in_overlap(at, fit.stretches[next - 1], fit.stretches[next], fit.evidence))
    }
  }
}
