// Cuts the pairs into straight stretches of clock error.
import ./line { Line, Reading, Tally }
import ./pairing { Pair, Pairing }
import ./settings { Settings }
import ./tremors { Tremor }

// Everything that a fit is made from.
pub data Evidence { station: List<Tremor>, neighbor: List<Tremor>, settings: Settings }

// Returns the clock's error as one pair measures it.
pub fn Evidence.reading(self, pair: Pair) -> Reading {
  stamp = @station[pair.station].stamp
  Reading {
    stamp: F64(stamp),
    error: F64(stamp - @neighbor[pair.neighbor].stamp) - @settings.lag_ms(),
  }
}

// Whether the stamp of one of the station's tremors is earlier than the one before it.
pub fn Evidence.steps_back(self, at: Int) -> Bool { @station[at].stamp < @station[at - 1].stamp }

pub data Stretch { pairs: List<Pair>, line: Line } where pairs.size > 0

pub fn Stretch.first(self) -> Pair { @pairs[0] }

pub fn Stretch.last(self) -> Pair { @pairs[@pairs.size - 1] }

// Whether one of the station's tremors is from the first of these pairs to the last.
pub spec fn Stretch.spans(self, station: Int) -> Bool {
  @pairs[0].station <= station <= @pairs[@pairs.size - 1].station
}

pub fn Stretch.is_verified(self, settings: Settings) -> Bool {
  @pairs.size >= settings.fewest_pairs
}

// Whether every one of its pairs went into its line, and nothing else did.
pub spec fn is_fitted_to_all(stretch: Stretch, evidence: Evidence) -> Bool {
  readings = stretch.pairs.map(pair => evidence.reading(pair))
  identical(stretch.line, line.tally_of(readings, evidence.settings).line())
}

// Whether the pairs run forward within each stretch, and no two stretches overlap.
pub spec fn are_in_order(stretches: [Stretch]) -> Bool {
  each_runs_forward = every stretch in stretches {
    every later in 0..stretch.pairs.size {
      every earlier in 0..later {
        stretch.pairs[earlier].station < stretch.pairs[later].station
      }
    }
  }

  each_runs_forward and every later in 0..stretches.size {
    every earlier in 0..later {
      stretches[earlier].last().station < stretches[later].first().station
    }
  }
}

pub fn fit(pairing: Pairing, evidence: Evidence) -> List<Stretch> {
  // Fitting leaves no pair out, however badly it fits. Such a pair gets a stretch of its own.
  claim result.flat_map(stretch => stretch.pairs) == pairing.pairs
  claim every stretch in result { is_fitted_to_all(stretch, evidence) }
  claim are_in_order(result)

  readings = pairing.pairs.map(pair => evidence.reading(pair))
  ends = best_ends(readings, evidence.settings)
  var stretches = List<Stretch>(), start: Size = 0
  while start < readings.size {
    end = ends[start]
    fitted = line_through(readings[start..end], evidence.settings)
    stretches.push(Stretch { pairs: pairing.pairs[start..end], line: fitted })
    start = end
  }

  stretches
}

fn line_through(readings: [Reading], settings: Settings) -> Line {
  claim identical(result, line.tally_of(readings, settings).line())

  var tally = Tally(settings)
  for reading in readings { tally.add(reading) }
  tally.line()
}

// For a stretch that starts at each reading, returns where it should end to give the least total
// misfit from there on. Each stretch has a price, so that noise alone doesn't buy a new one.
fn best_ends(readings: [Reading], settings: Settings) -> List<Size> {
  price = 3.0 * F64(readings.size + 1).ln() + 8.0
  var costs = List.filled(readings.size + 1, 0.0)
  var ends: List<Size> = List.filled(readings.size, readings.size)
  for start in reverse 0..readings.size {
    var tally = Tally(settings), least = F64.infinity()
    for end in start + 1..=readings.size {
      tally.add(readings[end - 1])
      cost = tally.misfit() + costs[end]

      // Once a cut would more than pay for itself, no longer stretch can be the best.
      if cost > least + price { break }
      if cost <= least { (least, ends[start]) = (cost, end) }
    }

    costs[start] = least + price
  }

  ends
}

// What the clock did between two stretches. A jump is in milliseconds, and is forward if positive.
pub type Break = bend | jump(F64)

// It's a bend if the two lines meet, within their margins, somewhere between the stretches.
pub fn break_between(before: Stretch, after: Stretch, evidence: Evidence) -> Break {
  early =
    gap_at(before.line.true_time(evidence.reading(before.last()).stamp), before.line, after.line)
  late =
    gap_at(after.line.true_time(evidence.reading(after.first()).stamp), before.line, after.line)
  is_forward = early.size > early.margin and late.size > late.margin
  is_backward = early.size < -early.margin and late.size < -late.margin
  if is_forward or is_backward { :jump((early.size + late.size) / 2.0) } else { :bend }
}

data Gap { size: F64, margin: F64 }

// Compares the lines at one true time, since the two sides of a jump don't share their stamps.
fn gap_at(time: F64, before: Line, after: Line) -> Gap {
  (stamp_before, stamp_after) = (before.stamp_at(time), after.stamp_at(time))
  Gap {
    size: stamp_after - stamp_before,
    margin: before.margin_at(stamp_before) + after.margin_at(stamp_after),
  }
}
