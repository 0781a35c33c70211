// Durations and dates as the page says them.
import time
import ./stamps { day, hour, minute, second }

const year = 365.2425 * F64(day)

// Says a length of time to about three figures, whatever its sign.
pub fn duration(ms: F64) -> Text {
  size = ms.abs()
  if size < 9995.0 { return "{(size / 1000.0).to_fixed(2)} s" }
  if size < 59_950.0 { return "{(size / 1000.0).to_fixed(1)} s" }
  if size < F64(hour - 500) { return in_two_units(size, (minute, "min"), (second, "s")) }
  if size < F64(day - 30 * second) { return in_two_units(size, (hour, "h"), (minute, "min")) }
  if size < year { return in_two_units(size, (day, "d"), (hour, "h")) }
  "{(size / year).to_fixed(1)} years"
}

fn in_two_units(ms: F64, large: (Int, Str), small: (Int, Str)) -> Text {
  count = (ms / F64(small.0)).round().to_int_clamped()
  ratio = large.0 / small.0
  whole = "{count / ratio} {large.1}"
  if count % ratio == 0 { whole } else { "{whole} {count % ratio} {small.1}" }
}

pub fn signed(ms: F64) -> Text {
  if ms.abs() < 5.0 { "0.00 s" } else if ms < 0.0 { "−{duration(ms)}" } else { "+{duration(ms)}" }
}

pub fn give_or_take(ms: Int) -> Text { "±{duration(F64(ms))}" }

pub fn times(count: Int) -> Text {
  match count {
    1 => "once"
    2 => "twice"
    else => "{count} times"
  }
}

// Joins phrases as in "a, b and c".
pub fn listed(phrases: [Text]) -> Text {
  if phrases.size < 2 { return phrases.join("") }
  "{phrases[..phrases.size - 1].join(", ")} and {phrases[phrases.size - 1]}"
}

pub fn date_of(ms: Int) -> time.Date { time.date(stamps.moment(ms)) }

pub fn month(ms: Int) -> Text { time.month_names[date_of(ms).month - 1].first_bytes(3) }

pub fn day_and_month(ms: Int) -> Text { "{date_of(ms).day} {month(ms)}" }

pub fn date(ms: Int) -> Text { "{day_and_month(ms)} {date_of(ms).year}" }

pub fn to_the_minute(ms: Int) -> Text { stamps.plain(ms)[11..16] }

pub fn to_the_second(ms: Int) -> Text { stamps.plain(ms)[11..19] }

// Says a period without repeating the date if it's all in one day.
pub fn period(from: Int, to: Int) -> Text {
  start = "{day_and_month(from)} {to_the_minute(from)}"
  if from.floor_div(minute) == to.floor_div(minute) { return start }
  if date_of(from) == date_of(to) { return "{start} – {to_the_minute(to)}" }
  "{start} – {day_and_month(to)} {to_the_minute(to)}"
}
