// A straight line through a clock's errors, by least squares. Everything is in milliseconds.
import ./settings { Settings }

// How far ahead the station's clock was when it showed `stamp`.
pub data Reading { stamp: F64, error: F64 }

// The sums are kept about the running means, since the squares of whole stamps would lose every
// digit that matters.
pub type Tally {
  count: F64 = 0.0,
  mean: Reading = Reading { stamp: 0.0, error: 0.0 },
  stamp_squares: F64 = 0.0,
  error_squares: F64 = 0.0,
  products: F64 = 0.0,
  // The standard deviation that travel times give the readings, and the limit on drift.
  noise: F64,
  steepest: F64,
}

pub fn Tally.new(settings: Settings) -> Tally {
  Tally { noise: settings.spread_ms() / 2.0, steepest: settings.steepest_slope() }
}

pub fn Tally.add(edit self, reading: Reading) {
  // No reading is passed over, however far off it is.
  claim identical(@count, old @count + 1.0)

  across = reading.stamp - @mean.stamp
  up = reading.error - @mean.error
  @count += 1.0
  @mean.stamp += across / @count
  @mean.error += up / @count
  @stamp_squares += across * (reading.stamp - @mean.stamp)
  @error_squares += up * (reading.error - @mean.error)
  @products += across * (reading.error - @mean.error)
}

// The tally of all these readings, each added once.
pub spec fn tally_of(readings: [Reading], settings: Settings) -> Tally {
  last = readings.last() else return Tally(settings)
  tally_of(readings[..readings.size - 1], settings).plus(last)
}

// A claim can't call `add` itself, since that edits.
fn Tally.plus(take self, reading: Reading) -> Tally {
  @add(reading)
  self
}

// How firmly the slope is held. Knowing the limit on drift adds a little, so that readings that are
// minutes apart, or a single one, give a level line with a wide margin and not a wild one.
fn Tally.leverage(self) -> F64 {
  span = 2.0 * @noise / @steepest
  @stamp_squares + span * span
}

fn Tally.slope(self) -> F64 { (@products / @leverage()).clamp(-@steepest, @steepest) }

fn Tally.leftover_squares(self) -> F64 {
  slope = @slope()
  max(0.0, @error_squares - slope * (2.0 * @products - slope * @stamp_squares))
}

// It's about the number of readings if they lie on a line, and far more if they don't.
pub fn Tally.misfit(self) -> F64 { @leftover_squares() / (@noise * @noise) }

pub data Line { middle: Reading, slope: F64, middle_margin: F64, slope_margin: F64 }

// The margins are two standard errors. Readings that happen to agree better than travel times
// allow don't narrow them, and ones that agree worse widen them.
pub fn Tally.line(self) -> Line {
  noise = max(@noise, (@leftover_squares() / max(1.0, @count - 2.0)).sqrt())
  Line {
    middle: @mean,
    slope: @slope(),
    middle_margin: 2.0 * noise / @count.sqrt(),
    slope_margin: 2.0 * noise / @leverage().sqrt(),
  }
}

pub fn Line.error_at(self, stamp: F64) -> F64 { @middle.error + @slope * (stamp - @middle.stamp) }

pub fn Line.miss(self, reading: Reading) -> F64 { reading.error - @error_at(reading.stamp) }

pub fn Line.true_time(self, stamp: F64) -> F64 { stamp - @error_at(stamp) }

// Returns what the clock showed at a true time.
pub fn Line.stamp_at(self, time: F64) -> F64 {
  @middle.stamp + (time - @true_time(@middle.stamp)) / (1.0 - @slope)
}

pub fn Line.margin_at(self, stamp: F64) -> F64 {
  @middle_margin.hypot(@slope_margin * (stamp - @middle.stamp))
}
