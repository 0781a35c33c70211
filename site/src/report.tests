import test_tabs { css }
import ./helpers/exports { Exported, export_file, export_rows, rows_in }
import ./helpers/lists { Heard, at_times, list_of, stamp_at }
import ./helpers/page { choose, figures, open_lists, open_saved, pin_lines, set, settle }
import ./helpers/projects {
  doubtful_project, jump_back_project, neighbor_list, station_list, strong_and_weak, strong_tremors,
  twelve_project, unequal_project,
}
import ./helpers/winters { evidence_in, project_of }
import ./pairing { Pair }
import ./project { Mark, Project }
import ./settings { Settings }
import ./steps { Step }
import ./story
import ./verdict
import ./volcano { Recipe, Upset }

test "the export has every tremor, with its time, uncertainty and standing" with test_tabs {
  tab = open_lists(station: "{station_list()}\n1762161630\nsmudge")
  pin_lines(tab, 10, 10)
  set(tab, "Pairs to verify a stretch", "8")
  file = export_file(tab)
  expect tab.is_visible("Exported 17 times. 10 are marked unverified. 1 line was left out.")
  expect tab.downloads().map(it => it.name) == ["corrected-times.csv"]
  lines = file.trim().split_text("\r\n").list().map(line => "{line}")
  expect lines.size == 18
  expect lines[0]
    == "line,recorded_time,corrected_time,uncertainty_s,clock_error_s,strength,status,note,partner_time,pinned,warning,faint"

  // Each uncertainty is 0.2 s + 1 s × √(1/n + d² / leverage), at d minutes from a stretch's middle.
  // It is rounded up.
  expect lines[6]
    == "6,2025-11-03T02:00:30.000Z,2025-11-03T02:00:00.000Z,0.608,30.000,1.5,unverified,too few pairs,,no,,no"
  expect lines[10]
    == "10,2025-11-03T05:10:30.000Z,2025-11-03T05:00:00.000Z,0.689,630.000,1.5,verified,,2025-11-03T05:00:00.000Z,yes,,no"
  expect lines[11]
    == "11,2025-11-03T05:29:30.000Z,2025-11-03T05:19:00.000Z,0.642,630.000,1.5,verified,,2025-11-03T05:19:00.000Z,no,,no"
  expect lines[17]
    == "17,2025-11-03T09:20:30.000Z,2025-11-03T09:10:00.000Z,0.903,630.000,,unverified,no pairs around it,,no,,no"
}

test "nothing can be exported without a fit, or while the fit is out of date" with test_tabs {
  tab = open_lists(station: "5")
  expect tab.is_disabled("Export CSV")
  tab.type("Station to correct", station_list())
  settle()
  expect tab.is_enabled("Export CSV")
  tab.type("Station to correct", "{station_list()}\n1762161630")
  expect tab.is_disabled("Export CSV")
}

test "no change to the settings, the neighbor or the pins can be missed by an export"
    with test_tabs {
  deed = each("set", "step", "paste", "pin")
  tab = open_saved()
  choose(tab, "station", 3)
  choose(tab, "neighbor", 3)

  match deed {
    "set" => {
      tab.type("Pairs to verify a stretch", "8")
      tab.press("enter")
    }
    "step" => tab.type("Give times to", "1 s")
    "paste" => tab.type("Trusted neighbor", "5\n{neighbor_list()}")
    else => tab.click("Pin")
  }

  expect tab.is_disabled("Export CSV")
  settle()
  expect tab.is_enabled("Export CSV")
}

test "the export calls a time unverified, whatever the reason" with test_tabs {
  tab = open_saved(project: doubtful_project())
  said = export_rows(tab).map(row => row.status_and_note())
  expect tab.is_visible("Exported 19 times. 12 are marked unverified.")
  expect said[..8].all(it => it == "unverified: too few pairs")
  expect said[8..13] == [
    "unverified: between two stretches",
    "unverified: next to a jump",
    "verified: ",
    "unverified: out of order",
    "verified: ",
  ]
  expect said[13..18].all(it => it == "verified: ") and said[18] == "unverified: no pairs around it"

  sorted = open_saved(project: jump_back_project(is_sorted: true))
  expect export_rows(sorted)[5..7].map(row => row.status_and_note())
    == ["verified: ", "unverified: stamp shown twice"]
}

test "the export corrects faint tremors, and says which they are" with test_tabs {
  tab = open_saved(project: unequal_project(floor: :at(2.0)))
  expect figures(tab)[..2] == ["12 of 12", "379 of 402"]
  file = export_rows(tab)
  expect file.map(row => row.cell("corrected_time"))
    == strong_and_weak().map(it => stamps.iso(it.stamp - 30_000))
  expect file.map(row => row.cell("faint") == "yes")
    == strong_and_weak().map(it => it.strength == "0.5")
  expect file.all(row => row.cell("warning") == "")
  expect file[186].as_written()
    == "187,2025-11-03T03:00:00.000Z,2025-11-03T02:59:30.000Z,0.489,30.000,0.5,verified,,,no,,yes"
}

test "the neighbor's faint tremors make none of the station's faint" with test_tabs {
  swapped = unequal_project(station: strong_tremors(), neighbor: strong_and_weak())
  tab = open_saved(project: Project { ..swapped, neighbor_floor: :at(2.0) })
  expect figures(tab)[..2] == ["12 of 12", "12 of 12"]
  expect export_rows(tab).map(row => row.cells(["clock_error_s", "status", "faint"]).join(" "))
    == ["-30.000 verified no"; 12]
}

// The corrected time as it's written, without its date.
fn time_of_day(row: Exported) -> Text { row.cell("corrected_time")[11..] }

test "at 1 s, every time is a whole second, and the message names the step" with test_tabs {
  tab = open_saved(project: twelve_project(step: :second))
  file = export_rows(tab)
  expect tab.is_visible("Exported 12 times in steps of 1 s.")
  times = """
    00:10:07 00:23:41 01:01:19 01:08:52 01:40:04 02:27:37
    03:42:15 04:05:49 04:11:25 05:00:57 05:19:10 06:00:00
    """
  expect file.map(row => row.cell("corrected_time"))
    == times.words().list().map(it => "2025-11-03T{it}Z")
  expect file.all(row => row.is_verified) and file[11].cell("uncertainty_s") == "1.132"
  expect file[4].as_written()
    == "5,2025-11-03T01:40:33.500Z,2025-11-03T01:40:04Z,1.043,29.500,,verified,,2025-11-03T01:40:03.500Z,no,,no"
}

test "at 0.1 s, every time has one decimal" with test_tabs {
  tab = open_saved(project: twelve_project(step: :tenth))
  file = export_rows(tab)
  expect tab.is_visible("Exported 12 times in steps of 0.1 s.")
  expect [1, 2, 8, 10].map(line => time_of_day(file[line - 1]))
    == ["00:10:07.0Z", "00:23:41.2Z", "04:05:49.0Z", "05:00:57.1Z"]
  expect file[2].cells(["corrected_time", "uncertainty_s", "clock_error_s"])
    == ["2025-11-03T01:01:19.3Z", "0.651", "29.950"]
}

test "at 0.01 s, every time has two decimals" with test_tabs {
  tab = open_saved(project: twelve_project(step: :hundredth))
  file = export_rows(tab)
  expect tab.is_visible("Exported 12 times in steps of 0.01 s.")
  expect [1, 6, 8].map(line => time_of_day(file[line - 1]))
    == ["00:10:07.00Z", "02:27:36.74Z", "04:05:49.00Z"]
  expect file[6].cells(["corrected_time", "uncertainty_s", "clock_error_s"])
    == ["2025-11-03T03:42:14.75Z", "0.515", "29.995"]
}

test "a time that's rounded by more than its uncertainty is still verified" with test_tabs {
  is_coarse = each(false, true)
  tab = open_saved(project: twelve_project(step: if is_coarse { :second } else { :thousandth }))
  set(tab, "That average is known to", "0")
  file = export_rows(tab)
  expect file[4].cell("uncertainty_s") == if is_coarse { "0.843" } else { "0.343" }
  expect file.map(row => row.cell("status")) == ["verified"; 12]
}

test "an unverified time is rounded into the next day, and keeps its note" with test_tabs {
  late = Heard { stamp: stamp_at("00:00:29.700") + stamps.day }
  tab = open_saved(project: twelve_project(step: :second, extra: [late]))
  expect export_rows(tab)[12].as_written()
    == "13,2025-11-04T00:00:29.700Z,2025-11-04T00:00:00Z,3.582,29.700,,unverified,no pairs around it,,no,,no"
}

test "a faint tremor is rounded like any other" with test_tabs {
  project = twelve_project(step: :tenth, extra: at_times("03:00:30.678", strength: "0.5"))
  tab = open_saved(project: Project { ..project, station_floor: :at(2.0) })
  expect export_rows(tab)[6].as_written()
    == "7,2025-11-03T03:00:30.678Z,2025-11-03T03:00:00.7Z,0.511,29.978,0.5,verified,,,no,,yes"
}

test "tremors in one step are exported in order, and the paired one keeps its place"
    with test_tabs {
  close = at_times("01:40:33.600 02:28:06.600", strength: "0.5")
  project = twelve_project(step: :second, extra: close)
  tab = open_saved(project: Project { ..project, station_floor: :at(2.0) })
  rows = export_rows(tab)[4..8]
  expect rows.map(it => "{time_of_day(it)} {it.cell("uncertainty_s")} {it.status_and_note()}") == [
    "01:40:04Z 1.043 verified: ",
    "01:40:05Z 1.943 unverified: out of order",
    "02:27:36Z 1.097 unverified: out of order",
    "02:27:37Z 0.753 verified: ",
  ]
  expect tab.is_visible("Exported 14 times in steps of 1 s. 2 are marked unverified.")
  expect figures(tab)[..2] == ["12 of 12", "12 of 14"]
  expect tab.count(css(".error-chart rect.unverified")) == 1
}

// Walks away from each jump that the page reports, on both sides, and returns the lines it passes.
fn lines_next_to_jumps(file: [Exported], study: Study) -> Set<Int> {
  var lines = Set<Int>()
  told = story.chapters(study)
  for at, chapter in told {
    if chapter.jump() is none { continue }
    for side in [-1, 1] {
      stretch = told[at + side]
      rows = file.filter(row => stretch.from <= row.corrected <= stretch.to)
      outward = if side < 0 { rows.reversed() } else { rows }
      if outward[0].is_pinned { continue }
      for step, row in outward {
        if step > 0 and row.partner is not none { break }
        lines.add(row.line)
      }
    }
  }

  lines
}

// The rules of SPEC.md, as the technician could check them from the file. The pins are mostly
// wrong.
test "the export keeps the rules, whatever the clock did and whatever is pinned" (
  seed: u16,
  jumps: [i16; 3],
  tries: [(u8, i8); 14],
  extra_pairs: u8,
) {
  winter = volcano.simulate_winter(Recipe {
    seed,
    days: 20.0,
    tremors_a_day: 4.0,
    upsets: List.filled_by(3, at => Upset {
      on_day: 5.0 * F64(at + 1),
      jump_seconds: 30.0 * F64(jumps[at]),
      seconds_a_day: 3.0,
    }),
  })

  fewest_pairs = 3 + Int(extra_pairs) % 16
  var project = Project { ..project_of(winter), settings: Settings { fewest_pairs } }

  unpinned = Study(project)
  evidence = unpinned.evidence
  var pinned = List<(Int, Int)>()
  for (place, shift) in tries {
    station = Int(place) % evidence.station.size
    near = (winter.truths[station].partner else station) + Int(shift) % 3
    pair = Pair { station, neighbor: near.clamp(0, evidence.neighbor.size - 1) }
    if not verdict.judge(pair, project.rulings(evidence), unpinned).can_be_pinned() { continue }
    project.pin(Mark.of(pair, evidence))
    pinned.push((station + 1, evidence.neighbor[pair.neighbor].stamp))
  }

  study = Study(project)
  file = rows_in(as_csv(study))
  expect file.map(row => row.line) == List.filled_by(winter.truths.size, at => at + 1)
  for at in 1..file.size { expect file[at - 1].corrected < file[at].corrected }
  partners = file.filter_map(row => row.partner)
  expect Set.of(partners).size == partners.size
  expect file.filter(row => row.is_pinned).map(row => (row.line, row.partner else 0))
    == pinned.sorted()

  var in_large_stretches = Set<Int>()
  for stretch in study.stretches.filter(it => it.pairs.size >= fewest_pairs) {
    for at in stretch.first().station..=stretch.last().station { in_large_stretches.add(at + 1) }
  }

  by_jumps = lines_next_to_jumps(file, study)
  for at, row in file {
    if by_jumps.has(row.line) {
      expect not row.is_verified
    } else {
      expect row.note != "next to a jump"
    }

    found = study.corrections[at]
    expect row.corrected == found.time and row.uncertainty == found.uncertainty
    expect row.recorded == evidence.station[at].stamp and row.error == row.recorded - row.corrected
    if not in_large_stretches.has(row.line) { expect not row.is_verified }

    // A verified time can't be far from its own partner's.
    if row.is_verified and row.partner is some(partner) {
      expect (row.corrected - partner).abs() < 4000
    }
  }
}

// Finds the nearest step by trying those on either side.
fn nearest_step(ms: Int, step_ms: Int) -> Int {
  earlier = ms - ms.floor_mod(step_ms)
  if ms - earlier < earlier + step_ms - ms { earlier } else { earlier + step_ms }
}

// A made-up winter's tremors are seconds apart, so the station is given echoes that share a step.
test "a file in steps keeps the order, and all that the file at 0.001 s says" (
  seed: u16,
  jump: i16,
  echoes: [(u8, u8); 12],
) {
  (step, step_ms) = each((Step.hundredth, 10), (Step.tenth, 100), (Step.second, 1000))
  winter = volcano.simulate_winter(Recipe {
    seed,
    days: 10.0,
    tremors_a_day: 4.0,
    upsets: [Upset { on_day: 6.0, jump_seconds: F64(jump), seconds_a_day: 3.0 }],
  })

  var station = evidence_in(winter).station.map(it => Heard { stamp: it.stamp })
  for (place, delay) in echoes {
    at = Int(place) % station.size
    station.insert(at + 1, Heard { stamp: station[at].stamp + delay * step_ms / 256 })
  }

  project = Project { ..project_of(winter), station_text: list_of(station) }
  (fine, coarse) = (Study(project), Study(Project { ..project, step }))
  expect warnings.due(coarse) == warnings.due(fine)
  expect story.chapters(coarse) == story.chapters(fine)

  (before, after) = (rows_in(as_csv(fine)), rows_in(as_csv(coarse)))
  expect after.size == before.size
  for at, row in after {
    was = before[at]
    moved = (row.corrected - was.corrected).abs()
    expect at == 0 or after[at - 1].corrected < row.corrected
    expect row.corrected % step_ms == 0 and row.uncertainty == was.uncertainty + moved
    expect row.error == row.recorded - row.corrected
    expect (row.line, row.recorded, row.partner) == (was.line, was.recorded, was.partner)

    if row.corrected == nearest_step(was.corrected, step_ms) {
      expect row.note == was.note
    } else {
      // Only a tremor in the very next step can have pushed it.
      expect after.any(other => (other.corrected - row.corrected).abs() == step_ms)
      expect row.note == if moved > was.uncertainty { "out of order" } else { was.note }
    }
  }
}

test "the largest lists go through the page, and come out near their true times" with test_tabs {
  set_time_limit(120s)
  winter = volcano.simulate_winter(Recipe {
    seed: 1,
    days: 180.0,
    tremors_a_day: 144.0,
    lag_seconds: 0.0,
    upsets: [
      Upset { on_day: 0.0, seconds_a_day: 3.0 },
      Upset { on_day: 90.0, jump_seconds: -7200.0, seconds_a_day: -5.0 },
    ],
  })

  tab = open_saved(project: project_of(winter))
  file = export_rows(tab)
  expect file.size == 20_000 and file.count(row => row.is_verified) >= 19_800
  expect tab.has_text(css(".toast"), "{winter.truths.size - 20_000} lines were left out.")
  for at, row in file {
    if row.is_verified {
      expect (row.corrected - winter.truths[at].arrival).abs() < 200
    }
  }

  tab.type("Give times to", "1 s")
  settle()
  in_seconds = export_rows(tab)
  expect in_seconds.size == 20_000 and in_seconds.count(row => row.is_verified) >= 19_800
  for at, row in in_seconds {
    expect row.corrected % 1000 == 0 and (at == 0 or in_seconds[at - 1].corrected < row.corrected)
    expect (row.corrected - file[at].corrected).abs() + file[at].uncertainty == row.uncertainty
  }
}
