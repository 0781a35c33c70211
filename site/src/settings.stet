// What the technician knows about the two stations, which the lists can't show.
import json { Json }
import ./stamps { day }

pub type Lag = F64 where -600.0 <= it <= 600.0
pub type Doubt = F64 where 0.0 <= it <= 60.0
pub type Spread = F64 where 0.01 <= it <= 60.0
pub type Drift = F64 where 0.1 <= it <= 1000.0

// Any two pairs lie on a line, so it takes a third to test one.
pub type PairCount = Int where 3 <= it <= 1000

// How the page names each number. `range` is its type's, for someone whose entry is refused.
pub table Setting  | caption: Str                         | unit: Str | range: Str {
  lag              | "Tremors reach the station later by" | "s"       | "-600 to 600 seconds"
  lag_doubt        | "That average is known to"           | "s"       | "0 to 60 seconds"
  spread           | "One tremor may differ by"           | "s"       | "0.01 to 60 seconds"
  most_drift_a_day | "Most drift in a day"                | "s"       | "0.1 to 1000 seconds a day"
  fewest_pairs     | "Pairs to verify a stretch"          | ""        | "3 to 1000 pairs"
}

// Times are in seconds, as they're typed.
pub data Settings is Json {
  // How much later a tremor reaches the station than the neighbor, on average. No fit can tell this
  // from a clock that's ahead, so the doubt about it is part of every uncertainty.
  lag: Lag = 0.0,
  lag_doubt: Doubt = 0.2,
  // How far one tremor's lag may be from the average, because of where it starts.
  spread: Spread = 1.0,
  most_drift_a_day: Drift = 20.0,
  fewest_pairs: PairCount = 6,
  // Whether a station's list that seems to be in no order really is, so that it should be sorted.
  may_sort: Bool = false,
}

pub fn Settings.lag_ms(self) -> F64 { @lag * 1000.0 }

pub fn Settings.spread_ms(self) -> F64 { @spread * 1000.0 }

// The most milliseconds that the clock can gain or lose in a millisecond.
pub fn Settings.steepest_slope(self) -> F64 { @most_drift_a_day * 1000.0 / F64(day) }
