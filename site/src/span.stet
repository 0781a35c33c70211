// A stretch of an axis, and the round values to label along it.
import ./stamps { day, hour, minute, second }
import ./words

pub data Span { start: F64, length: F64 }

// Returns the span from the least value to the greatest, widened to at least `shortest` and then by
// a share of its length at each end.
pub fn Span.around(values: [F64], shortest: F64, padding: F64) -> Span {
  var low = values.first() else 0.0, high = values.first() else 0.0
  for value in values { (low, high) = (min(low, value), max(high, value)) }
  Span.centered((low + high) / 2.0, max(high - low, shortest) * (1.0 + 2.0 * padding))
}

pub fn Span.centered(middle: F64, length: F64) -> Span {
  Span { start: middle - length / 2.0, length }
}

pub fn Span.end(self) -> F64 { @start + @length }

pub fn Span.middle(self) -> F64 { @at(0.5) }

pub fn Span.at(self, share: F64) -> F64 { @start + share * @length }

pub fn Span.share(self, value: F64) -> F64 { (value - @start) / @length }

pub fn Span.has(self, value: F64) -> Bool { @start <= value <= @end() }

// Returns the nearest span that lies inside `bounds`.
pub fn Span.kept_in(self, bounds: Span) -> Span {
  length = min(@length, bounds.length)
  Span { start: max(bounds.start, min(@start, bounds.end() - length)), length }
}

pub fn Span.period(self) -> Text { words.period(whole(@start), whole(@end())) }

fn whole(ms: F64) -> Int { ms.round().to_int_clamped() }

// A label, and how far along its axis it goes, from 0 to 1.
pub data Tick { share: F64, label: Text }

const year = 31_556_952 * second

const round_steps: List<Int> = [10, 20, 50, 100, 200, 500]
  + [1, 2, 5, 10, 15, 30].map(count => count * second)
  + [1, 2, 5, 10, 15, 30].map(count => count * minute)
  + [1, 2, 3, 6, 12].map(count => count * hour)
  + [1, 2, 4, 7, 14, 30, 60, 90, 180].map(count => count * day)
  + [1, 2, 5, 10, 20, 50, 100, 200].map(count => count * year)

fn step_for(span: Span, most: Int) -> Int {
  round_steps.first_where(step => F64(step * most) >= span.length) else (1000 * year)
}

fn multiples(span: Span, step: Int) -> List<Int> {
  var found = List<Int>()
  for count in whole(span.start).ceil_div(step)..=whole(span.end()).floor_div(step) {
    found.push(count * step)
  }

  found
}

pub fn duration_ticks(span: Span) -> List<Tick> {
  multiples(span, step_for(span, 6)).map(ms => Tick {
    share: span.share(F64(ms)),
    label: if ms == 0 {
      "0"
    } else {
      words.signed(F64(ms)).replace(".00 ", " ").replace(".0 ", " ")
    },
  })
}

pub fn time_ticks(span: Span) -> List<Tick> {
  step = step_for(span, 8)
  moments = if step < 30 * day {
    multiples(span, step)
  } else {
    month_starts(span, step / (30 * day))
  }

  moments.map(ms => Tick { share: span.share(F64(ms)), label: time_label(ms, step) })
}

fn month_starts(span: Span, months: Int) -> List<Int> {
  // A long step is a whole number of years, so that its labels all fall in January.
  step = if months < 12 { months } else { months / 12 * 12 }
  first = words.date_of(whole(span.start)).year_month()
  first.through(words.date_of(whole(span.end())).year_month())
    .filter(it => (Int(it.year) * 12 + it.month - 1) % step == 0)
    .map(it => it.first_day().start_of_day().ms())
    .filter(ms => span.has(F64(ms)))
}

fn time_label(ms: Int, step: Int) -> Text {
  if step >= 30 * day {
    return if words.date_of(ms).month == 1 { "{words.date_of(ms).year}" } else { words.month(ms) }
  }

  if ms % day == 0 { return words.day_and_month(ms) }
  if step >= minute { words.to_the_minute(ms) } else { words.to_the_second(ms) }
}
