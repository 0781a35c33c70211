import json
import test_tabs { BrowserTab, css, open_blank_tab, open_tab, wait }
import ./helpers { Line, list_of, stamp_at }
import ./project { Project }
import ./settings { Settings }
import ./stamps
import ./steps { Step }

// 2025-11-03 00:00 UTC, in seconds.
const monday = 1_762_128_000

// The neighbor hears a tremor at each of these minutes past midnight.
const neighbor_minutes = [
  10, 23, 61, 68, 100, 147, 170, 222, 251, 300, 319, 376, 410, 452, 465, 540,
]

// The station misses the one at minute 170, and hears one of its own at 120. Its clock is 30 s
// ahead for seven pairs, and then jumps to 10 min 30 s ahead for eight more.
pub fn station_list() -> Text {
  minutes = neighbor_minutes.filter(it => it != 170) + [120]
  minutes.sorted().map(it => "{monday + it * 60 + if it < 240 { 30 } else { 630 }} 1.5").join("\n")
}

pub fn neighbor_list() -> Text {
  neighbor_minutes.map(it => "{monday + it * 60} 2.5").join("\n")
}

// Waits for the matching.
pub fn settle() { wait(1s) }

pub fn open_example() -> BrowserTab {
  tab = open_tab("/")
  settle()
  tab
}

pub fn open_lists(station: Str = station_list(), neighbor: Str = neighbor_list()) -> BrowserTab {
  tab = open_tab("/")
  tab.click("New lists")
  tab.paste("Station to correct", station)
  tab.paste("Trusted neighbor", neighbor)
  settle()
  tab
}

pub fn usual_project() -> Project {
  Project { station_text: station_list(), neighbor_text: neighbor_list() }
}

// The usual lists, with a tremor for each reason to be unverified, since it takes eight pairs here.
// Lines 1 to 8 have too few, line 9 is between the stretches, line 10 is the first pair after the
// jump, line 12 is mistyped, and 19 is past the end.
pub fn doubtful_project() -> Project {
  var lines = station_list().lines().map(line => "{line}")
  lines.insert(8, "{monday + 235 * 60} 1.5")
  lines.insert(11, "{monday + 86_400} 1.5")
  lines.push("{monday + 560 * 60} 1.5")
  Project {
    ..usual_project(),
    station_text: lines.join("\n"),
    settings: Settings { fewest_pairs: 8 },
  }
}

fn on_monday(times: Str) -> Text { times.words().list().map(it => "2025-11-03 {it}").join("\n") }

// The clock jumps by 10 min at 03:50. Only the station hears lines 8 and 9, and line 9 pairs by
// chance with the tremor at 04:05, which only the neighbor hears.
pub fn chance_pair_project() -> Project {
  Project {
    station_text: on_monday("""
      00:10:30 00:23:30 01:01:30 01:08:30 01:40:30 02:27:30 03:42:30 04:02:30
      04:05:30 04:21:30 05:10:30 05:29:30 06:26:30 07:00:30 07:42:30 07:55:30
      """),
    neighbor_text: on_monday("""
      00:10:00 00:23:00 01:01:00 01:08:00 01:40:00 02:27:00 03:42:00 04:05:00
      04:11:00 05:00:00 05:19:00 06:16:00 06:50:00 07:32:00 07:45:00
      """),
  }
}

// The clock goes back an hour just before 04:05, and only the station hears the tremors that it
// stamps 01:45, 01:55, 04:03 and 04:08.
pub fn jump_back_project(is_sorted: Bool) -> Project {
  recorded = """
    00:10:00 00:23:00 01:01:00 01:08:00 01:40:00 01:45:00 01:55:00 02:27:00 02:52:00 03:21:00
    03:42:00 03:05:00 03:11:00 03:33:00 04:00:00 04:03:00 04:08:00 04:19:00 05:16:00 05:50:00
    06:32:00 06:45:00
    """
  Project {
    station_text: on_monday(
      if is_sorted { recorded.words().list().sorted().join(" ") } else { recorded }
    ),
    neighbor_text: on_monday("""
      00:10:00 00:23:00 01:01:00 01:08:00 01:40:00 02:27:00 02:52:00 03:21:00 03:42:00
      04:05:00 04:11:00 04:33:00 05:00:00 05:19:00 06:16:00 06:50:00 07:32:00 07:45:00
      """),
  }
}

// Lists tremors that are this many milliseconds after midnight.
fn listed(times: [Int]) -> Text { times.map(ms => stamps.plain(monday * 1000 + ms)).join("\n") }

// The clock gains a second an hour, which is 24 s a day.
pub fn fast_drift_project() -> Project {
  minutes = [10, 23, 61, 68, 100, 147, 222, 245, 251, 300, 319, 376, 410, 452, 465]
  Project {
    station_text: listed(minutes.map(it => it * 60_000 + it * 1000 / 60)),
    neighbor_text: listed(minutes.map(it => it * 60_000)),
  }
}

// The station hears the tremors 0.8 s late and 0.8 s early by turns.
pub fn scattered_project() -> Project {
  times = List.filled_by(24, at => (at + 1) * (at + 1) * 60_000)
  Project {
    station_text: listed(
      List.filled_by(24, at => times[at] + if at % 2 == 0 { 800 } else { -800 })
    ),
    neighbor_text: listed(times),
  }
}

// The clock is perfect. The first `count` of 90 tremors come from one place, and reach the station
// `first` milliseconds after the neighbor. The rest come from another, and take `rest`.
pub fn two_places_project(first: Int, rest: Int, count: Int = 45) -> Project {
  times = List.filled_by(90, at => (600 * (at + 1) + 37 * (at + 1) * (at + 1) % 499) * 1000)
  Project {
    station_text: listed(
      List.filled_by(90, at => times[at] + if at < count { first } else { rest })
    ),
    neighbor_text: listed(times),
  }
}

// The station has twelve of the neighbor's tremors exactly 30 s later, and any `extra` of its own.
// Their times are at or near the halves of steps.
pub fn fractional_project(step: Step = :thousandth, extra: [Line] = []) -> Project {
  times = """
    00:10:07.000 00:23:41.249 01:01:19.250 01:08:52.499 01:40:03.500 02:27:36.744
    03:42:14.745 04:05:48.995 04:11:25.004 05:00:57.050 05:19:09.949 05:59:59.600
    """
  neighbor = times.words().list().map(time => Line { stamp: stamp_at(time), strength: "" })
  station = neighbor.map(it => Line { ..it, stamp: it.stamp + 30_000 }) + extra
  Project {
    station_text: list_of(station.sorted_by(it => it.stamp)),
    neighbor_text: list_of(neighbor),
    step,
  }
}

// Starting from a saved project spares a test the matching of the large example.
pub fn open_saved(project: Project = usual_project()) -> BrowserTab {
  tab = open_blank_tab()
  tab.store(:local, "project", json.encode(project))
  tab.visit("/")
  settle()
  tab
}

pub fn set(tab: BrowserTab, setting: Str, text: Str) {
  tab.type(setting, text)
  tab.press("enter")
  settle()
}

pub fn headline(tab: BrowserTab) -> Text { tab.texts(css(".summary h2"))[0] }

pub fn figures(tab: BrowserTab) -> List<Text> { tab.texts(css(".figures dd")) }

// Returns where each part of an SVG path begins, in thousandths of the chart from its top left.
pub fn path_starts(tab: BrowserTab, selector: Str) -> List<(F64, F64)> {
  path = tab.attribute(css(selector), "d") else panic("{selector} has no path")
  path.split('M').list()[1..].map(part => {
    numbers =
      part.replace("h", " ").replace("L", " ").replace("v", " ").replace("C", " ").words().list()
    (number(numbers[0]), number(numbers[1]))
  })
}

pub fn percent_in(tab: BrowserTab, selector: Str, name: Str) -> F64 {
  number(
    (tab.attribute(css(selector), name) else panic("{selector} has no {name}")).replace("%", "")
  )
}

fn number(text: Str) -> F64 { text.to_float() else panic("{text} isn't a number") }

// Steps through one list to the tremor on this line.
pub fn choose(tab: BrowserTab, side: Str, line: Int) {
  for _ in 0..20 {
    shown =
      tab.texts(css(".tremor.{side} small"))[0].cut(',').0.strip_prefix("Line ")?.to_int() else 0
    if shown == line { return }
    tab.click("{if shown < line { "Later" } else { "Earlier" }} at the {side}")
  }

  panic("the {side} has no line {line}")
}

pub fn pin(tab: BrowserTab, station_line: Int, neighbor_line: Int) {
  choose(tab, "station", station_line)
  choose(tab, "neighbor", neighbor_line)
  tab.click("Pin")
  settle()
}
