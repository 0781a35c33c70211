// A time with its uncertainty, and what a stretch's line makes of a tremor.
import ./line { Line }
import ./settings { Settings }
import ./stretches { Evidence }

// The time and its uncertainty either way are in milliseconds.
pub data Estimate { time: Int, uncertainty: Int }

pub fn by_line(at: Int, line: Line, evidence: Evidence) -> Estimate {
  stamp = F64(evidence.station[at].stamp)
  margin = uncertainty_at(stamp, line, evidence.settings)
  Estimate { time: whole(line.true_time(stamp).round()), uncertainty: whole(margin.ceil()) }
}

// More pairs narrow a line's margin, but they can't narrow the doubt about travel time.
pub fn uncertainty_at(stamp: F64, line: Line, settings: Settings) -> F64 {
  line.margin_at(stamp) + settings.lag_doubt * 1000.0
}

pub fn whole(ms: F64) -> Int { ms.to_int() else panic("{ms} ms is beyond any clock") }

pub fn Estimate.moved_to(self, time: Int) -> Estimate {
  // Keeping the order never makes a time look surer than it was.
  claim result.time == time and result.takes_in(self)

  Estimate { time, uncertainty: @uncertainty + (time - @time).abs() }
}

// Whether a time is within the uncertainty. One that's moved any further is out of order.
pub fn Estimate.reaches(self, time: Int) -> Bool { (time - @time).abs() <= @uncertainty }

pub fn Estimate.widened_for(self, other: Estimate) -> Estimate {
  claim result.time == @time and result.takes_in(self) and result.takes_in(other)
  claim result == self or result.just_takes_in(other)

  Estimate { ..self, uncertainty: max(@uncertainty, other.moved_to(@time).uncertainty) }
}

// Whether this allows every time that the other does.
pub spec fn Estimate.takes_in(self, other: Estimate) -> Bool {
  @earliest() <= other.earliest() and other.latest() <= @latest()
}

// Whether it takes in the other, and wouldn't with any less uncertainty.
pub spec fn Estimate.just_takes_in(self, other: Estimate) -> Bool {
  @takes_in(other) and (@earliest() == other.earliest() or @latest() == other.latest())
}

pub spec fn Estimate.earliest(self) -> Int { @time - @uncertainty }

pub spec fn Estimate.latest(self) -> Int { @time + @uncertainty }
