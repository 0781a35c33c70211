import ./floors { Floor }
import ./helpers/exports { Exported, rows_in }
import ./helpers/lists { Heard, at_unix_seconds }
import ./helpers/parts { mark }
import ./helpers/projects { project_with }
import ./helpers/winters { project_of }
import ./pairing { Pair }
import ./project { Mark }
import ./report
import ./settings { Settings }
import ./stamps { Stamp }
import ./story
import ./verdict
import ./volcano { Recipe, Upset }

test "a pin that's 2 s late among 12 pairs moves the corrected times by its share" {
  seconds = [0, 700, 1900, 2300, 4400, 5000, 7700, 8000, 9500, 9900, 12_100, 13_000]
  stamped = seconds.map(it => it + if it == 7700 { 32 } else { 30 })
  var project = project_with(at_unix_seconds(stamped), at_unix_seconds(seconds))

  project.pin(mark(7732, 7700))
  study = Study(project)
  expect study.stretches.map(stretch => stretch.pairs.size) == [12]

  // A line passes through the mean of its pairs, so all 2 s are shared out, but for rounding.
  moved_back = List.filled_by(12, at => study.evidence.station[at].stamp - study.time_of(at))
  expect (moved_back.sum() - 12 * 30_000 - 2000).abs() <= 6
}

fn as_heard(tremors: [(Stamp, i8?)]) -> List<Heard> {
  tremors.map(((stamp, strength)) => Heard { stamp, strength: strength.map(it => "{it}") else "" })
}

// The claims say nothing about a call that panics, so this looks for one.
test "any lists, pins, floors, settings and step can be studied" (
  station: List<(Stamp, i8?)>,
  neighbor: List<(Stamp, i8?)>,
  station_floor: Floor,
  neighbor_floor: Floor,
  pins: List<(u8, u8)>,
  settings: Settings,
  step: Step,
) {
  var project = Project {
    ..project_with(as_heard(station), as_heard(neighbor)),
    settings,
    station_floor,
    neighbor_floor,
    step,
  }

  evidence = Study(project).evidence
  if station.is_empty() or neighbor.is_empty() { return }
  for (here, there) in pins {
    project.pin(
      Mark.of(
        Pair { station: Int(here) % station.size, neighbor: Int(there) % neighbor.size },
        evidence,
      )
    )
  }

  study = Study(project)
  expect pins.is_empty() or study.corrections.size == station.size
  for it in study.corrections { expect it.uncertainty > 0 and stamps.iso(it.time).size == 24 }
  expect report.as_csv(study).lines().size == study.corrections.size + 1
}

// Walks away from each jump that the page reports, on both sides, and returns the lines it passes.
fn lines_next_to_jumps(file: [Exported], study: Study) -> Set<Int> {
  var lines = Set<Int>()
  told = story.chapters(study)
  for at, chapter in told {
    if chapter.jump() is none { continue }
    for side in [-1, 1] {
      stretch = told[at + side]
      rows = file.filter(row => stretch.from <= row.corrected <= stretch.to)
      outward = if side < 0 { rows.reversed() } else { rows }
      if outward[0].is_pinned { continue }
      for step, row in outward {
        if step > 0 and row.partner is not none { break }
        lines.add(row.line)
      }
    }
  }

  lines
}

// The rules of SPEC.md, as the technician could check them from the file. The pins are mostly
// wrong.
test "the export keeps the rules, whatever the clock did and whatever is pinned" (
  seed: u16,
  jumps: [i16; 3],
  tries: [(u8, i8); 14],
  extra_pairs: u8,
) {
  winter = volcano.simulate_winter(Recipe {
    seed,
    days: 20.0,
    tremors_a_day: 4.0,
    upsets: List.filled_by(3, at => Upset {
      on_day: 5.0 * F64(at + 1),
      jump_seconds: 30.0 * F64(jumps[at]),
      seconds_a_day: 3.0,
    }),
  })

  fewest_pairs = 3 + Int(extra_pairs) % 16
  var project = Project { ..project_of(winter), settings: Settings { fewest_pairs } }

  unpinned = Study(project)
  evidence = unpinned.evidence
  var pinned = List<(Int, Int)>()
  for (place, shift) in tries {
    station = Int(place) % evidence.station.size
    near = (winter.truths[station].partner else station) + Int(shift) % 3
    pair = Pair { station, neighbor: near.clamp(0, evidence.neighbor.size - 1) }
    if not verdict.judge(pair, project.rulings(evidence), unpinned).can_be_pinned() { continue }
    project.pin(Mark.of(pair, evidence))
    pinned.push((station + 1, evidence.neighbor[pair.neighbor].stamp))
  }

  study = Study(project)
  file = rows_in(report.as_csv(study))
  expect file.map(row => row.line) == List.filled_by(winter.truths.size, at => at + 1)
  for at in 1..file.size { expect file[at - 1].corrected < file[at].corrected }
  partners = file.filter_map(row => row.partner)
  expect Set.of(partners).size == partners.size
  expect file.filter(row => row.is_pinned).map(row => (row.line, row.partner else 0))
    == pinned.sorted()

  var in_large_stretches = Set<Int>()
  for stretch in study.stretches.filter(it => it.pairs.size >= fewest_pairs) {
    for at in stretch.first().station..=stretch.last().station { in_large_stretches.add(at + 1) }
  }

  by_jumps = lines_next_to_jumps(file, study)
  for at, row in file {
    if by_jumps.has(row.line) {
      expect not row.is_verified
    } else {
      expect row.note != "next to a jump"
    }

    found = study.corrections[at]
    expect row.corrected == found.time and row.uncertainty == found.uncertainty
    expect row.recorded == evidence.station[at].stamp and row.error == row.recorded - row.corrected
    if not in_large_stretches.has(row.line) { expect not row.is_verified }

    // A verified time can't be far from its own partner's.
    if row.is_verified and row.partner is some(partner) {
      expect (row.corrected - partner).abs() < 4000
    }
  }
}
