// Times the tremors that are between two stretches, where no pair says which line is theirs.
import ./estimates { Estimate, by_line }
import ./stretches { Evidence, Stretch }

// Returns the first tremor after a break. A stamp that goes backward gives it away, and otherwise
// it most likely fell in the longest silence.
pub fn likeliest(before: Stretch, after: Stretch, evidence: Evidence) -> Int {
  var split: Int = after.first().station, longest = -1
  for at in before.last().station + 1..=after.first().station {
    silence = evidence.station[at].stamp - evidence.station[at - 1].stamp
    if silence < 0 { return at }
    if silence > longest { (split, longest) = (at, silence) }
  }

  split
}

// The time comes from the line on the tremor's side of the split. Unless the other line would put
// it out of order, its uncertainty covers both.
pub fn estimate(
  at: Size,
  before: Stretch,
  after: Stretch,
  split: Int,
  evidence: Evidence,
) -> Estimate {
  claim allows_for_both(result, at, before, after, evidence)

  early = by_line(at, before.line, evidence)
  late = by_line(at, after.line, evidence)
  (likely, other) = if at < split { (early, late) } else { (late, early) }
  from = by_line(before.last().station, before.line, evidence).time
  to = by_line(after.first().station, after.line, evidence).time
  is_out_of_order = other.time + other.uncertainty < from or to < other.time - other.uncertainty
  if is_out_of_order { likely } else { likely.widened_for(other) }
}

// Whether an uncertainty takes in each line's time, if that could fall between the two stretches.
pub spec fn allows_for_both(
  given: Estimate,
  at: Int,
  before: Stretch,
  after: Stretch,
  evidence: Evidence,
) -> Bool {
  from = by_line(before.last().station, before.line, evidence).time
  to = by_line(after.first().station, after.line, evidence).time
  (early, late) = (by_line(at, before.line, evidence), by_line(at, after.line, evidence))
  (if from <= early.latest() and early.earliest() <= to { given.takes_in(early) })
    and (if from <= late.latest() and late.earliest() <= to { given.takes_in(late) })
}
