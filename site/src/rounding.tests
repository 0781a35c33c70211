import test_tabs { css }
import ./helpers/exports { Exported, export_rows, rows_in }
import ./helpers/lists { Heard, at_times, list_of, stamp_at }
import ./helpers/page { figures, open_saved, set }
import ./helpers/parts { pinning }
import ./helpers/projects { twelve_project }
import ./helpers/winters { evidence_in, project_of }
import ./project { Project }
import ./report
import ./stamps
import ./standings { Standing }
import ./story
import ./study { Study }
import ./volcano { Recipe, Upset }
import ./warnings

fn sure(time: Int, uncertainty: Int) -> Correction {
  Correction { time, uncertainty, standing: :verified }
}

fn out_of_order(time: Int, uncertainty: Int) -> Correction {
  Correction { time, uncertainty, standing: :out_of_order }
}

fn in_seconds(unrounded: [Correction], paired: [Size] = []) -> List<Correction> {
  to_steps(unrounded, :second, pinning(paired.map(at => (at, at))).pins)
}

expect in_seconds([]) == []

test "rounding alone changes no standing, even if it's by more than the uncertainty" {
  for standing in Standing.all {
    expect in_seconds([Correction { time: 3500, uncertainty: 343, standing }])
      == [Correction { time: 4000, uncertainty: 843, standing }]
  }
}

test "of two tremors in one step, the later moves on, and no other time does" {
  expect in_seconds([sure(10_100, 600), sure(10_400, 600), sure(12_200, 600)])
    == [sure(10_000, 700), sure(11_000, 1200), sure(12_000, 800)]
}

test "a time that's moved off its nearest step by more than its uncertainty is out of order" {
  expect in_seconds([sure(10_100, 600), sure(10_399, 600)])[1] == out_of_order(11_000, 1201)
}

test "an unpaired tremor gives way to a paired one, on either side" {
  close = [sure(9600, 700), sure(9900, 700), sure(10_400, 700)]
  expect in_seconds(close, paired: [1]) == [sure(9000, 1300), sure(10_000, 800), sure(11_000, 1300)]
}

test "pairs with no room between them are pushed along" {
  close = [sure(10_000, 500), sure(10_300, 500), sure(11_000, 500), sure(14_000, 500)]
  expect in_seconds(close, paired: [0, 2, 3]) == [
    sure(10_000, 500), out_of_order(11_000, 1200), out_of_order(12_000, 1500), sure(14_000, 500),
  ]
}

// The corrected time as it's written, without its date.
fn time_of_day(row: Exported) -> Text { row.cell("corrected_time")[11..] }

test "at 1 s, every time is a whole second, and the message names the step" with test_tabs {
  tab = open_saved(project: twelve_project(step: :second))
  file = export_rows(tab)
  expect tab.is_visible("Exported 12 times in steps of 1 s.")
  times = """
    00:10:07 00:23:41 01:01:19 01:08:52 01:40:04 02:27:37
    03:42:15 04:05:49 04:11:25 05:00:57 05:19:10 06:00:00
    """
  expect file.map(row => row.cell("corrected_time"))
    == times.words().list().map(it => "2025-11-03T{it}Z")
  expect file.all(row => row.is_verified) and file[11].cell("uncertainty_s") == "1.132"
  expect file[4].as_written()
    == "5,2025-11-03T01:40:33.500Z,2025-11-03T01:40:04Z,1.043,29.500,,verified,,2025-11-03T01:40:03.500Z,no,,no"
}

test "at 0.1 s, every time has one decimal" with test_tabs {
  tab = open_saved(project: twelve_project(step: :tenth))
  file = export_rows(tab)
  expect tab.is_visible("Exported 12 times in steps of 0.1 s.")
  expect [1, 2, 8, 10].map(line => time_of_day(file[line - 1]))
    == ["00:10:07.0Z", "00:23:41.2Z", "04:05:49.0Z", "05:00:57.1Z"]
  expect file[2].cells(["corrected_time", "uncertainty_s", "clock_error_s"])
    == ["2025-11-03T01:01:19.3Z", "0.651", "29.950"]
}

test "at 0.01 s, every time has two decimals" with test_tabs {
  tab = open_saved(project: twelve_project(step: :hundredth))
  file = export_rows(tab)
  expect tab.is_visible("Exported 12 times in steps of 0.01 s.")
  expect [1, 6, 8].map(line => time_of_day(file[line - 1]))
    == ["00:10:07.00Z", "02:27:36.74Z", "04:05:49.00Z"]
  expect file[6].cells(["corrected_time", "uncertainty_s", "clock_error_s"])
    == ["2025-11-03T03:42:14.75Z", "0.515", "29.995"]
}

test "a time that's rounded by more than its uncertainty is still verified" with test_tabs {
  is_coarse = each(false, true)
  tab = open_saved(project: twelve_project(step: if is_coarse { :second } else { :thousandth }))
  set(tab, "That average is known to", "0")
  file = export_rows(tab)
  expect file[4].cell("uncertainty_s") == if is_coarse { "0.843" } else { "0.343" }
  expect file.map(row => row.cell("status")) == ["verified"; 12]
}

test "an unverified time is rounded into the next day, and keeps its note" with test_tabs {
  late = Heard { stamp: stamp_at("00:00:29.700") + stamps.day }
  tab = open_saved(project: twelve_project(step: :second, extra: [late]))
  expect export_rows(tab)[12].as_written()
    == "13,2025-11-04T00:00:29.700Z,2025-11-04T00:00:00Z,3.582,29.700,,unverified,no pairs around it,,no,,no"
}

test "a faint tremor is rounded like any other" with test_tabs {
  project = twelve_project(step: :tenth, extra: at_times("03:00:30.678", strength: "0.5"))
  tab = open_saved(project: Project { ..project, station_floor: :at(2.0) })
  expect export_rows(tab)[6].as_written()
    == "7,2025-11-03T03:00:30.678Z,2025-11-03T03:00:00.7Z,0.511,29.978,0.5,verified,,,no,,yes"
}

test "tremors in one step are exported in order, and the paired one keeps its place"
    with test_tabs {
  close = at_times("01:40:33.600 02:28:06.600", strength: "0.5")
  project = twelve_project(step: :second, extra: close)
  tab = open_saved(project: Project { ..project, station_floor: :at(2.0) })
  rows = export_rows(tab)[4..8]
  expect rows.map(it => "{time_of_day(it)} {it.cell("uncertainty_s")} {it.status_and_note()}") == [
    "01:40:04Z 1.043 verified: ",
    "01:40:05Z 1.943 unverified: out of order",
    "02:27:36Z 1.097 unverified: out of order",
    "02:27:37Z 0.753 verified: ",
  ]
  expect tab.is_visible("Exported 14 times in steps of 1 s. 2 are marked unverified.")
  expect figures(tab)[..2] == ["12 of 12", "12 of 14"]
  expect tab.count(css(".error-chart rect.unverified")) == 1
}

// Finds the nearest step by trying those on either side.
fn nearest_step(ms: Int, step_ms: Int) -> Int {
  earlier = ms - ms.floor_mod(step_ms)
  if ms - earlier < earlier + step_ms - ms { earlier } else { earlier + step_ms }
}

// A made-up winter's tremors are seconds apart, so the station is given echoes that share a step.
test "a file in steps keeps the order, and all that the file at 0.001 s says" (
  seed: u16,
  jump: i16,
  echoes: [(u8, u8); 12],
) {
  (step, step_ms) = each((Step.hundredth, 10), (Step.tenth, 100), (Step.second, 1000))
  winter = volcano.simulate_winter(Recipe {
    seed,
    days: 10.0,
    tremors_a_day: 4.0,
    upsets: [Upset { on_day: 6.0, jump_seconds: F64(jump), seconds_a_day: 3.0 }],
  })

  var station = evidence_in(winter).station.map(it => Heard { stamp: it.stamp })
  for (place, delay) in echoes {
    at = Int(place) % station.size
    station.insert(at + 1, Heard { stamp: station[at].stamp + delay * step_ms / 256 })
  }

  project = Project { ..project_of(winter), station_text: list_of(station) }
  (fine, coarse) = (Study(project), Study(Project { ..project, step }))
  expect warnings.due(coarse) == warnings.due(fine)
  expect story.chapters(coarse) == story.chapters(fine)

  (before, after) = (rows_in(report.as_csv(fine)), rows_in(report.as_csv(coarse)))
  expect after.size == before.size
  for at, row in after {
    was = before[at]
    moved = (row.corrected - was.corrected).abs()
    expect at == 0 or after[at - 1].corrected < row.corrected
    expect row.corrected % step_ms == 0 and row.uncertainty == was.uncertainty + moved
    expect row.error == row.recorded - row.corrected
    expect (row.line, row.recorded, row.partner) == (was.line, was.recorded, was.partner)

    if row.corrected == nearest_step(was.corrected, step_ms) {
      expect row.note == was.note
    } else {
      // Only a tremor in the very next step can have pushed it.
      expect after.any(other => (other.corrected - row.corrected).abs() == step_ms)
      expect row.note == if moved > was.uncertainty { "out of order" } else { was.note }
    }
  }
}
