import random
import test_tabs
import ./catalog
import ./floors { Floor }
import ./helpers/exports { export_rows }
import ./helpers/lists { Heard, stamp_at }
import ./helpers/page { figures, open_saved }
import ./helpers/projects { strong_and_weak, strong_tremors, unequal_project }
import ./helpers/winters { evidence_in, project_of }
import ./line { Line }
import ./project { Mark, Project, Side }
import ./stamps { minute, second }
import ./standings { Standing }
import ./story
import ./study { Study }
import ./volcano { Recipe, Upset }
import ./warnings

fn lines_with(standing: Standing, study: Study) -> List<Int> {
  List
    .filled_by(study.corrections.size, at => at + 1)
    .filter(line => study.corrections[line - 1].standing == standing)
}

fn lines(first: Int, last: Int) -> List<Int> { List.filled_by(last - first + 1, at => first + at) }

test "a floor that leaves the weak tremors clear finds no rhythm" {
  study = Study(unequal_project(floor: each(Floor.off, Floor.at(0.5))))
  expect study.station_sieve.faint_count() == 0 and study.stretches.is_empty()
}

test "faint tremors are left out of the matching, and are still corrected and verified" {
  study = Study(unequal_project(floor: :at(2.0)))
  expect study.station_sieve.faint_count() == 390 and study.pairing.pairs.size == 12
  expect study.corrections.map(it => it.time) == strong_and_weak().map(it => it.stamp - 30 * second)
  expect lines_with(:far_from_pairs, study) == lines(1, 11) + lines(391, 402)
  expect study.verified_count() == 379 and warnings.due(study) == []
}

test "tremors with no strength are clear, and 21 of those are too long a run" {
  last = each("02:49:00", "02:50:00")
  station = strong_and_weak().map(it => {
    is_bare = stamp_at("02:30:00") <= it.stamp <= stamp_at(last)
    if is_bare { Heard { ..it, strength: "" } } else { it }
  })

  study = Study(unequal_project(floor: :at(2.0), station: station))
  far = lines_with(:far_from_pairs, study).filter(line => 11 < line < 391)
  expect study.pairing.pairs.size == 12
  if last == "02:49:00" {
    expect study.station_sieve.clear_count() == 32 and study.verified_count() == 379 and far == []
  } else {
    expect study.station_sieve.clear_count() == 33 and study.verified_count() == 305
    expect far.map(line => station[line - 1].stamp)
      == List.filled_by(74, at => stamp_at("02:29:00") + at * minute)
  }
}

test "a jump back among faint tremors is placed where their stamps go back" {
  var station = strong_and_weak()
  for at in 186..station.size { station[at].stamp -= 10 * minute }
  study = Study(unequal_project(floor: :at(2.0), station: station))
  expect study.pairing.pairs.size == 12
  expect story.chapters(study).filter_map(it => it.jump()).map(ms => ms.round()) == [-600_000.0]
  expect study.corrections.map(it => it.time) == strong_and_weak().map(it => it.stamp - 30 * second)
  counts = [Standing.between_stretches, :next_to_jump, :far_from_pairs, :verified].map(
    standing => lines_with(standing, study).size
  )
  expect counts == [74, 74, 23, 231]
}

test "whether a list runs from the newest is judged on its faint tremors too" {
  // The clear tremors alone run forward.
  study =
    Study(Project { station_text: "9 1\n8 1\n1 2\n7 1\n6 1\n5 1\n2 2", station_floor: :at(2.0) })
  expect study.station.arrangement == :reversed
}

// The stamps of each stretch's pairs, and its line.
fn fit_of(study: Study) -> List<(List<(Int, Int)>, Line)> {
  (station, neighbor) = (study.evidence.station, study.evidence.neighbor)
  study.stretches.map(
    stretch => (
      stretch.pairs.map(it => (Int(station[it.station].stamp), Int(neighbor[it.neighbor].stamp))),
      stretch.line,
    )
  )
}

// Deletes the weak lines by hand, as the technician would have.
fn without_weak(text: Str, floor: F64, pinned: [Int]) -> Text {
  catalog.read_station(text).tremors
    .filter(it => (it.strength else floor) >= floor or pinned.has(it.stamp))
    .map(it => "{text.lines()[it.line - 1]}")
    .join("\n")
}

test "the pairs, stretches and warnings are those that deleting the faint lines would give" (
  seed: u16,
) {
  var rng = random.new(seed)
  winter = volcano.simulate_winter(Recipe {
    seed,
    days: 20.0,
    tremors_a_day: 12.0,
    spread_seconds: [0.7, 5.0][rng.below(2)],
    upsets: [Upset { on_day: 9.0, jump_seconds: -5000.0, seconds_a_day: 3.0 }],
  })

  (here, there) = (F64(rng.below(12)) / 10.0, F64(rng.below(12)) / 10.0)
  var project = Project {
    ..project_of(winter),
    station_floor: :at(here),
    neighbor_floor: :at(there),
  }

  evidence = evidence_in(winter)
  for station, truth in winter.truths {
    mark = Mark.of(Pair { station, neighbor: truth.partner else continue }, evidence)
    if rng.chance(0.03) { project.pin(mark) } else if rng.chance(0.05) { project.bar(mark) }
  }

  by_hand = Study(Project {
    ..project,
    station_text: without_weak(winter.station, here, project.pins.map(it => it.station.stamp)),
    neighbor_text: without_weak(winter.neighbor, there, project.pins.map(it => it.neighbor.stamp)),
    station_floor: :off,
    neighbor_floor: :off,
  })

  study = Study(project)
  expect fit_of(study) == fit_of(by_hand) and warnings.due(study) == warnings.due(by_hand)
  for side in Side.all {
    expect study.sieve(side).clear_count() == by_hand.tremors(side).size
  }

  // With nothing faint, the sieve changes nothing that the matching finds.
  expect by_hand.pairing == matching.find_pairs(by_hand.evidence, by_hand.rulings)
}

// Only the station hears the first 5,000, which have no strength.
fn crowded_project() -> Project {
  start = stamp_at("00:00:00") - 5000 * minute
  crowd = List.filled_by(5000, at => Heard { stamp: start + at * minute })
  unequal_project(floor: :at(2.0), station: crowd + strong_and_weak())
}

test "past the first 5,000 clear tremors, only pinned ones are matched" {
  var project = crowded_project()
  unpinned = Study(project)
  expect unpinned.station_sieve.unmatched_count() == 12 and unpinned.pairing.pairs == []

  pin = Pair { station: 5011, neighbor: 0 }
  project.pin(Mark.of(pin, unpinned.evidence))
  study = Study(project)
  expect study.station_sieve.unmatched_count() == 11 and study.pairing.pairs == [pin]
  expect study.corrections.size == 5402 and warnings.due(study) == []
}

test "faint tremors use up none of the 5,000, and the 5,000th clear one is matched" {
  var project = crowded_project()
  project.station_text = project.station_text.lines()[11..].join("\n")
  study = Study(project)
  expect study.station_sieve.unmatched_count() == 1
  expect study.pairing.pairs.map(it => it.neighbor) == List.filled_by(11, at => at)
}

test "shared tremors that are past the limit bring on no warning" {
  set_time_limit(120s)
  winter = volcano.simulate_winter(Recipe { seed: 1, days: 200.0, tremors_a_day: 40.0 })
  side = Side.all[each(0..2)]
  var project = Project { ..project_of(winter), station_floor: :at(0.6), neighbor_floor: :at(0.4) }

  project.floor(side) = :off
  study = Study(project)
  expect study.sieve(side).unmatched_count() > 1000 and study.pairing.pairs.size > 1000
  expect warnings.due(study) == []
}

test "the export corrects faint tremors, and says which they are" with test_tabs {
  tab = open_saved(project: unequal_project(floor: :at(2.0)))
  expect figures(tab)[..2] == ["12 of 12", "379 of 402"]
  file = export_rows(tab)
  expect file.map(row => row.cell("corrected_time"))
    == strong_and_weak().map(it => stamps.iso(it.stamp - 30_000))
  expect file.map(row => row.cell("faint") == "yes")
    == strong_and_weak().map(it => it.strength == "0.5")
  expect file.all(row => row.cell("warning") == "")
  expect file[186].as_written()
    == "187,2025-11-03T03:00:00.000Z,2025-11-03T02:59:30.000Z,0.489,30.000,0.5,verified,,,no,,yes"
}

test "the neighbor's faint tremors make none of the station's faint" with test_tabs {
  swapped = unequal_project(station: strong_tremors(), neighbor: strong_and_weak())
  tab = open_saved(project: Project { ..swapped, neighbor_floor: :at(2.0) })
  expect figures(tab)[..2] == ["12 of 12", "12 of 12"]
  expect export_rows(tab).map(row => row.cells(["clock_error_s", "status", "faint"]).join(" "))
    == ["-30.000 verified no"; 12]
}
