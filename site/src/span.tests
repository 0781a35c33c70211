fn between(start: Int, end: Int) -> Span { Span { start: F64(start), length: F64(end - start) } }

fn labels(ticks: [Tick]) -> Text { ticks.map(tick => tick.label).join("|") }

expect Span.around([30.0, 10.0], 5.0, 0.25) == between(5, 35)
expect Span.around([], 10.0, 0.0) == between(-5, 5)
expect between(8, 12).kept_in(between(0, 10)) == between(6, 10)
expect between(-5, 50).kept_in(between(0, 10)) == between(0, 10)

expect labels(duration_ticks(between(-70_000, 100_000)))
  == "−1 min|−30 s|0|+30 s|+1 min|+1 min 30 s"

expect labels(duration_ticks(between(-1200, 1200))) == "−1 s|−0.50 s|0|+0.50 s|+1 s"

expect labels(time_ticks(between(22 * hour, 26 * hour)))
  == "22:00|22:30|23:00|23:30|2 Jan|00:30|01:00|01:30|02:00"

expect labels(time_ticks(between(300 * day, 460 * day))) == "Nov|Dec|1971|Feb|Mar|Apr"
expect labels(time_ticks(between(day, 56 * year))) == "1980|1990|2000|2010|2020"
expect time_ticks(between(day, 56 * year))[0].share.is_near(10.0 / 56.0, 0.001)
