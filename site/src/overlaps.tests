import test_tabs
import ./correction { Correction }
import ./floors { Floor }
import ./helpers/exports { export_rows, unverified_lines }
import ./helpers/lists { stamp_at }
import ./helpers/page { figures, open_saved }
import ./helpers/parts { corrected, seconds_of, standings_of }
import ./helpers/projects { jump_back_project }
import ./helpers/winters { project_of }
import ./project { Project }
import ./report
import ./study { Study }
import ./volcano { Recipe, Swarm, Upset }

// The clock goes back 100 s between the pairs that it stamps 1000 and 1050, so the overlap is from
// 900 to 1150. The pairs are pinned, so that none is doubted for being next to the jump.
fn around_jump_back(lone: [Int]) -> List<Correction> {
  paired = [700, 800, 1000, 1050, 1300, 1400]
  station = (paired.list() + lone).sorted()
  pairs = List.filled_by(6, at => (position_of(paired[at], station), Size(at)))
  found = corrected(station, [700, 800, 1000, 1150, 1400, 1500], pairs, pins: pairs)
  lone.map(stamp => found[position_of(stamp, station)])
}

fn position_of(stamp: Int, stamps: [Int]) -> Size { stamps.count(it => it < stamp) }

test "an overlap takes in its ends, and a tremor there keeps its time and any other reason" {
  found = around_jump_back([899, 900, 1020, 1150, 1151])
  expect standings_of(found)
    == [:verified, :shown_twice, :between_stretches, :shown_twice, :verified]
  expect seconds_of(found) == [899, 900, 1020, 1250, 1251]
  expect found.map(it => it.uncertainty / 1000) == [0, 100, 100, 100, 0]
}

test "a tremor in the overlaps of two jumps allows for the sides of both" {
  // The clock goes back 100 s, and then 300 s.
  pairs: List<(Size, Size)> = [
    (0, 0), (1, 1), (2, 2), (3, 3), (5, 4), (6, 5), (7, 6), (8, 7), (9, 8),
  ]
  found = corrected(
    [0, 10, 20, 30, 35, 40, 50, 60, 70, 80],
    [0, 10, 20, 130, 140, 150, 460, 470, 480],
    pairs,
    pins: pairs,
  )
  expect found[4].time == 135_000 and found[4].uncertainty / 1000 == 300
  expect found[4].standing == :shown_twice and found.count(it => it.standing == :verified) == 9
}

test "in a sorted list, a lone tremor whose stamp was shown twice isn't verified" with test_tabs {
  tab = open_saved(project: jump_back_project(is_sorted: true))
  expect unverified_lines(tab) == [
    "7: stamp shown twice",
    "9: next to a jump",
    "10: next to a jump",
    "12: stamp shown twice",
    "14: stamp shown twice",
    "16: stamp shown twice",
  ]
  expect figures(tab)[1] == "16 of 22"

  file = export_rows(tab)
  for (line, corrected, other_side) in [
    (7, "01:55:00", "02:55:00"),
    (12, "04:21:00", "03:21:00"),
    (14, "04:42:00", "03:42:00"),
    (16, "05:03:00", "04:03:00"),
  ] {
    row = file[line - 1]
    expect row.corrected == stamp_at(corrected)
    expect 0 < row.uncertainty - (stamp_at(other_side) - row.corrected).abs() < 1500
  }

  expect file.count(row => row.uncertainty < 1000) == 18
}

test "a sorted list that runs from the newest has the same stamps shown twice" with test_tabs {
  var project = jump_back_project(is_sorted: true)
  project.station_text = project.station_text.lines().reversed().join("\n")
  tab = open_saved(project: project)
  expect unverified_lines(tab) == [
    "16: stamp shown twice",
    "14: next to a jump",
    "13: next to a jump",
    "11: stamp shown twice",
    "9: stamp shown twice",
    "7: stamp shown twice",
  ]

  file = export_rows(tab)
  expect file.map(row => row.line) == List.filled_by(22, at => 22 - at)
  expect file[11].cells(["line", "corrected_time", "uncertainty_s"])
    == ["11", "2025-11-03T04:21:00.000Z", "3601.011"]
}

test "in the order of recording, the same stamps leave no doubt" {
  expect report.as_csv(Study(jump_back_project(is_sorted: false)))
    == """
      line,recorded_time,corrected_time,uncertainty_s,clock_error_s,strength,status,note,partner_time,pinned,warning,faint
      1,2025-11-03T00:10:00.000Z,2025-11-03T00:10:00.000Z,0.753,0.000,,verified,,2025-11-03T00:10:00.000Z,no,,no
      2,2025-11-03T00:23:00.000Z,2025-11-03T00:23:00.000Z,0.709,0.000,,verified,,2025-11-03T00:23:00.000Z,no,,no
      3,2025-11-03T01:01:00.000Z,2025-11-03T01:01:00.000Z,0.600,0.000,,verified,,2025-11-03T01:01:00.000Z,no,,no
      4,2025-11-03T01:08:00.000Z,2025-11-03T01:08:00.000Z,0.584,0.000,,verified,,2025-11-03T01:08:00.000Z,no,,no
      5,2025-11-03T01:40:00.000Z,2025-11-03T01:40:00.000Z,0.538,0.000,,verified,,2025-11-03T01:40:00.000Z,no,,no
      6,2025-11-03T01:45:00.000Z,2025-11-03T01:45:00.000Z,0.535,0.000,,verified,,,no,,no
      7,2025-11-03T01:55:00.000Z,2025-11-03T01:55:00.000Z,0.534,0.000,,verified,,,no,,no
      8,2025-11-03T02:27:00.000Z,2025-11-03T02:27:00.000Z,0.568,0.000,,verified,,2025-11-03T02:27:00.000Z,no,,no
      9,2025-11-03T02:52:00.000Z,2025-11-03T02:52:00.000Z,0.625,0.000,,verified,,2025-11-03T02:52:00.000Z,no,,no
      10,2025-11-03T03:21:00.000Z,2025-11-03T03:21:00.000Z,0.712,0.000,,verified,,2025-11-03T03:21:00.000Z,no,,no
      11,2025-11-03T03:42:00.000Z,2025-11-03T03:42:00.000Z,0.785,0.000,,unverified,next to a jump,2025-11-03T03:42:00.000Z,no,,no
      12,2025-11-03T03:05:00.000Z,2025-11-03T04:05:00.000Z,0.715,-3600.000,,unverified,next to a jump,2025-11-03T04:05:00.000Z,no,,no
      13,2025-11-03T03:11:00.000Z,2025-11-03T04:11:00.000Z,0.697,-3600.000,,verified,,2025-11-03T04:11:00.000Z,no,,no
      14,2025-11-03T03:33:00.000Z,2025-11-03T04:33:00.000Z,0.636,-3600.000,,verified,,2025-11-03T04:33:00.000Z,no,,no
      15,2025-11-03T04:00:00.000Z,2025-11-03T05:00:00.000Z,0.576,-3600.000,,verified,,2025-11-03T05:00:00.000Z,no,,no
      16,2025-11-03T04:03:00.000Z,2025-11-03T05:03:00.000Z,0.571,-3600.000,,verified,,,no,,no
      17,2025-11-03T04:08:00.000Z,2025-11-03T05:08:00.000Z,0.563,-3600.000,,verified,,,no,,no
      18,2025-11-03T04:19:00.000Z,2025-11-03T05:19:00.000Z,0.548,-3600.000,,verified,,2025-11-03T05:19:00.000Z,no,,no
      19,2025-11-03T05:16:00.000Z,2025-11-03T06:16:00.000Z,0.558,-3600.000,,verified,,2025-11-03T06:16:00.000Z,no,,no
      20,2025-11-03T05:50:00.000Z,2025-11-03T06:50:00.000Z,0.627,-3600.000,,verified,,2025-11-03T06:50:00.000Z,no,,no
      21,2025-11-03T06:32:00.000Z,2025-11-03T07:32:00.000Z,0.747,-3600.000,,verified,,2025-11-03T07:32:00.000Z,no,,no
      22,2025-11-03T06:45:00.000Z,2025-11-03T07:45:00.000Z,0.789,-3600.000,,verified,,2025-11-03T07:45:00.000Z,no,,no

      """.replace("\n", "\r\n")
}

test "if a list is sorted after a jump back, no lone tremor is verified on the wrong side of it" {
  set_time_limit(120s)
  (jump_seconds, floor) = (each(-600.0, -3600.0, -86_400.0), each(Floor.off, Floor.at(0.6)))
  var found = 0, verified = 0, total = 0
  for seed in 0..25 {
    winter = volcano.simulate_winter(Recipe {
      seed,
      days: 30.0,
      tremors_a_day: 6.0,
      lag_seconds: 0.0,
      swarms: [Swarm { on_day: 15.0, hours: 6.0, tremors: 40 }],
      upsets: [
        Upset { on_day: 0.0, seconds_a_day: 3.0 },
        Upset { on_day: 15.05, jump_seconds, seconds_a_day: 3.0 },
      ],
    })

    lines = winter.station.lines()
    recorded_at = List.filled_by(lines.size, at => at).sorted_by(at => lines[at])
    study = Study(Project {
      ..project_of(winter),
      station_text: recorded_at.map(at => lines[at]).join("\n"),
      station_floor: floor,
    })

    for at, it in study.corrections {
      miss = (it.time - winter.truths[recorded_at[at]].arrival).abs()
      if it.standing == :verified and study.partner_of(:station, at) is none { expect miss < 2000 }
      if miss > 2000 and it.uncertainty >= miss { found += 1 }
    }

    verified += study.verified_count()
    total += lines.size
  }

  // The winters do have such tremors, and those far from the jump are still verified.
  expect found >= 10 and verified * 10 >= total * 6
}
