// The steps that corrected times can be given in.
import json { Json }
import ./stamps

pub table Step | label: Str | ms: Int | decimals: Int {
  thousandth   | "0.001 s"  | 1       | 3
  hundredth    | "0.01 s"   | 10      | 2
  tenth        | "0.1 s"    | 100     | 1
  second       | "1 s"      | 1000    | 0
}

pub Step is Json

// Counts the steps from 1970 to the one that's nearest a time. A half goes to the later one.
pub fn Step.count_to(self, time: Int) -> Int {
  claim @is_nearest(result * @ms, time)

  (time + @ms / 2).floor_div(@ms)
}

pub spec fn Step.is_nearest(self, rounded: Int, time: Int) -> Bool {
  rounded % @ms == 0 and -@ms < 2 * (rounded - time) <= @ms
}

// Writes a whole number of steps with just their decimals, as in 2026-11-03T04:05:06.3Z.
pub fn Step.iso(self, time: Int) -> Text { "{@shortened(stamps.iso(time).replace("Z", ""))}Z" }

// Writes a whole number of steps with just their decimals, as in 2026-11-03 04:05:06.3.
pub fn Step.plain(self, time: Int) -> Text { @shortened(stamps.plain(time)) }

// `written` ends in a point and three decimals.
fn Step.shortened(self, written: Str) -> Text {
  spare = if @decimals == 0 { 4 } else { 3 - @decimals }
  written.first_bytes(written.size - spare)
}
