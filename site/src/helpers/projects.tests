// The made-up projects that tests share. Their times are on 2025-11-03.
import ../catalog
import ../floors { Floor }
import ../project { Project }
import ../settings { Settings }
import ../stamps { minute, second }
import ../standings { Standing }
import ../steps { Step }
import ../study { Study }
import ./lists { Heard, at_ms_past_midnight, at_times, in_order, later_by, list_of, stamp_at }

pub fn project_with(station: [Heard], neighbor: [Heard]) -> Project {
  Project { station_text: list_of(station), neighbor_text: list_of(neighbor) }
}

// 2025-11-03 00:00 UTC, in seconds.
const monday = 1_762_128_000

// The neighbor hears a tremor at each of these minutes past midnight.
const neighbor_minutes = [
  10, 23, 61, 68, 100, 147, 170, 222, 251, 300, 319, 376, 410, 452, 465, 540,
]

// The station misses the one at minute 170, and hears one of its own at 120. Its clock is 30 s
// ahead for seven pairs, and then jumps to 10 min 30 s ahead for eight more.
pub fn station_list() -> Text {
  minutes = neighbor_minutes.filter(it => it != 170) + [120]
  minutes.sorted().map(it => "{monday + it * 60 + if it < 240 { 30 } else { 630 }} 1.5").join("\n")
}

pub fn neighbor_list() -> Text {
  neighbor_minutes.map(it => "{monday + it * 60} 2.5").join("\n")
}

pub fn usual_project() -> Project {
  Project { station_text: station_list(), neighbor_text: neighbor_list() }
}

// The usual lists, with a tremor for each reason to be unverified but "stamp shown twice". It takes
// eight pairs here, so lines 1 to 8 have too few. Line 9 is between the stretches, line 10 is the
// first pair after the jump, line 12 is mistyped, and 19 is past the end.
pub fn doubtful_project() -> Project {
  var lines = station_list().lines().map(line => "{line}")
  lines.insert(8, "{monday + 235 * 60} 1.5")
  lines.insert(11, "{monday + 86_400} 1.5")
  lines.push("{monday + 560 * 60} 1.5")
  Project {
    ..usual_project(),
    station_text: lines.join("\n"),
    settings: Settings { fewest_pairs: 8 },
  }
}

// The clock jumps by 10 min at 03:50. Only the station hears lines 8 and 9, and line 9 pairs by
// chance with the tremor at 04:05, which only the neighbor hears.
pub fn chance_pair_project() -> Project {
  station = at_times("""
    00:10:30 00:23:30 01:01:30 01:08:30 01:40:30 02:27:30 03:42:30 04:02:30
    04:05:30 04:21:30 05:10:30 05:29:30 06:26:30 07:00:30 07:42:30 07:55:30
    """)
  neighbor = at_times("""
    00:10:00 00:23:00 01:01:00 01:08:00 01:40:00 02:27:00 03:42:00 04:05:00
    04:11:00 05:00:00 05:19:00 06:16:00 06:50:00 07:32:00 07:45:00
    """)
  project_with(station, neighbor)
}

// The clock goes back an hour just before 04:05, and only the station hears the tremors that it
// stamps 01:45, 01:55, 04:03 and 04:08. Once it's sorted, lines 7, 12, 14 and 16 are "stamp shown
// twice", and lines 9 and 10 are next to the jump.
pub fn jump_back_project(is_sorted: Bool) -> Project {
  recorded = at_times("""
    00:10:00 00:23:00 01:01:00 01:08:00 01:40:00 01:45:00 01:55:00 02:27:00 02:52:00 03:21:00
    03:42:00 03:05:00 03:11:00 03:33:00 04:00:00 04:03:00 04:08:00 04:19:00 05:16:00 05:50:00
    06:32:00 06:45:00
    """)
  neighbor = at_times("""
    00:10:00 00:23:00 01:01:00 01:08:00 01:40:00 02:27:00 02:52:00 03:21:00 03:42:00
    04:05:00 04:11:00 04:33:00 05:00:00 05:19:00 06:16:00 06:50:00 07:32:00 07:45:00
    """)
  project_with(if is_sorted { in_order(recorded) } else { recorded }, neighbor)
}

// A list with a mistyped stamp steps back, so it takes another to have a stamp shown twice. The
// tests that say "whatever the reason" use both, and a new reason has to be added to one of them.
test "the doubtful project and the sorted jump back have every reason between them" {
  projects = [doubtful_project(), jump_back_project(is_sorted: true)]
  standings = projects.flat_map(project => Study(project).corrections.map(it => it.standing))
  expect Standing.all.all(standing => standings.has(standing))
}

// The clock gains a second an hour, which is 24 s a day.
pub fn fast_drift_project() -> Project {
  minutes = [10, 23, 61, 68, 100, 147, 222, 245, 251, 300, 319, 376, 410, 452, 465]
  project_with(
    at_ms_past_midnight(minutes.map(it => it * minute + it * second / 60)),
    at_ms_past_midnight(minutes.map(it => it * minute)),
  )
}

// The station hears the tremors 0.8 s late and 0.8 s early by turns.
pub fn scattered_project() -> Project {
  times = List.filled_by(24, at => (at + 1) * (at + 1) * minute)
  arrivals = List.filled_by(24, at => times[at] + if at % 2 == 0 { 800 } else { -800 })
  project_with(at_ms_past_midnight(arrivals), at_ms_past_midnight(times))
}

// The clock is perfect. The first `count` of 90 tremors come from one place, and reach the station
// `first` milliseconds after the neighbor. The rest come from another, and take `rest`.
// Each is then `scatter` milliseconds later or earlier by turns.
pub fn two_places_project(first: Int, rest: Int, count: Int = 45, scatter: Int = 0) -> Project {
  times = List.filled_by(90, at => (600 * (at + 1) + 37 * (at + 1) * (at + 1) % 499) * second)
  arrivals = List.filled_by(90, at => {
    travel = if at < count { first } else { rest }
    times[at] + travel + if at % 2 == 0 { scatter } else { -scatter }
  })

  project_with(at_ms_past_midnight(arrivals), at_ms_past_midnight(times))
}

// "The twelve", as the neighbor has them. Their times are at or near the halves of steps.
pub fn the_twelve() -> List<Heard> {
  at_times("""
    00:10:07.000 00:23:41.249 01:01:19.250 01:08:52.499 01:40:03.500 02:27:36.744
    03:42:14.745 04:05:48.995 04:11:25.004 05:00:57.050 05:19:09.949 05:59:59.600
    """)
}

// The station has the twelve exactly 30 s later, and any `extra` tremors of its own.
pub fn twelve_project(step: Step = :thousandth, extra: [Heard] = []) -> Project {
  station = in_order(later_by(30 * second, the_twelve()) + extra)
  Project { ..project_with(station, the_twelve()), step }
}

// The station's twelve, each written in a form that has TIME or SECONDS.
pub fn twelve_written_as(form: Str) -> Project {
  project = twelve_project()
  lines = catalog.read_station(project.station_text).tremors.map(tremor => {
    time = stamps.plain(tremor.stamp)[11..].replace(".", ",")
    seconds = (F64(tremor.stamp) / 1000.0).to_fixed(3).replace(".", ",")
    form.replace("TIME", time).replace("SECONDS", seconds)
  })

  Project { ..project, station_text: lines.join("\n") }
}

// What a sensor that hears only strong tremors would list.
pub fn strong_tremors() -> List<Heard> {
  times = """
    00:10:07 00:23:41 01:01:19 01:08:52 01:40:03 02:27:36
    03:42:14 04:05:48 04:11:25 05:00:57 05:19:09 06:16:33
    """
  at_times(times, strength: "2")
}

// The strong tremors 30 s later, among weak ones that come at even intervals.
pub fn strong_and_weak(
  weak: Size = 390,
  from: Str = "00:00:00",
  interval: Int = minute,
) -> List<Heard> {
  start = stamp_at(from)
  weak_ones = List.filled_by(weak, at => Heard { stamp: start + at * interval, strength: "0.5" })
  in_order(later_by(30 * second, strong_tremors()) + weak_ones)
}

pub fn unequal_project(
  floor: Floor = :automatic,
  station: [Heard] = strong_and_weak(),
  neighbor: [Heard] = strong_tremors(),
) -> Project {
  Project { ..project_with(station, neighbor), station_floor: floor }
}
