// Times, as whole milliseconds since 1970 in UTC, and how they're written in a list.
import time

pub const second = 1000
pub const minute = 60 * second
pub const hour = 60 * minute
pub const day = 24 * hour

// The years 1900 to 2199. A clock that has been reset may say 1970, or just before it.
pub type Stamp = Int where -25_567 * day <= it < 84_006 * day

// Reads a date and a time of day, which are in UTC unless an offset follows them.
pub fn read_date_time(date: Str, time_of_day: Str) -> Stamp? {
  written = "{in_iso_order(date)}T{time_of_day}"
  Stamp.of((time.parse(written) else try time.parse("{written}Z")).ms())
}

// Both 2026/11/03 and the Icelandic 3.11.2026 are unambiguous. 3/11/2026 isn't, so it's refused.
fn in_iso_order(date: Str) -> Text {
  if date.split('.').list() is [day_of_month, month, year] {
    return "{year}-{month.pad_start(2, '0')}-{day_of_month.pad_start(2, '0')}"
  }

  date.replace("/", "-")
}

pub fn from_seconds(seconds: F64) -> Stamp? { Stamp.of(try (seconds * 1000.0).round().to_int()) }

pub fn moment(ms: Int) -> Moment {
  Moment.checked_from_ms(ms) else panic("{ms} ms isn't a time")
}

// Writes a time as 2026-11-03T04:05:06.250Z.
pub fn iso(ms: Int) -> Text { time.format_ms(moment(ms)) }

// Writes a time as 2026-11-03 04:05:06.250.
pub fn plain(ms: Int) -> Text { iso(ms).replace("T", " ").replace("Z", "") }
