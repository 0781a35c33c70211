import ./floors { Floor }
import ./helpers/lists { Heard, at_unix_seconds }
import ./helpers/projects { project_with }
import ./helpers/winters { project_of }
import ./pairing { Pair }
import ./project { Mark, Tag }
import ./report
import ./settings { Settings }
import ./stamps { Stamp }
import ./volcano { Recipe, Upset }

fn mark(station_seconds: Int, neighbor_seconds: Int, repeat: Int = 0) -> Mark {
  Mark {
    station: Tag { stamp: station_seconds * 1000, repeat },
    neighbor: Tag { stamp: neighbor_seconds * 1000, repeat: 0 },
  }
}

test "a pin follows its tremors when lines are added round them" {
  var project = Project { station_text: "50\n50\n90", neighbor_text: "7\n20" }
  project.pin(mark(50, 20, repeat: 1))
  expect Study(project).pairing.pairs == [Pair { station: 1, neighbor: 1 }]
  project.text(:station) = "1\n2\n50\n50\n90"
  expect Study(project).pairing.pairs == [Pair { station: 3, neighbor: 1 }]
}

test "an edit can strand a pin, but never loses it" {
  var project = Project { station_text: "50\n90", neighbor_text: "7\n20" }
  project.pin(mark(50, 7))
  project.pin(mark(90, 20))
  expect project.stranded_pins(Study(project).evidence) == []
  project.station_text = "50"
  expect project.stranded_pins(Study(project).evidence) == [mark(90, 20)]
  project.station_text = "90\n50"
  expect project.stranded_pins(Study(project).evidence) == [mark(90, 20)]
}

test "the latest ruling on a pair is the one that counts" {
  var project = Project {}
  project.bar(mark(1, 1))
  project.pin(mark(1, 1))
  project.pin(mark(1, 1))
  expect project.pins == [mark(1, 1)] and project.bars == []
}

test "a pin that's 2 s late among 12 pairs moves the corrected times by its share" {
  seconds = [0, 700, 1900, 2300, 4400, 5000, 7700, 8000, 9500, 9900, 12_100, 13_000]
  stamped = seconds.map(it => it + if it == 7700 { 32 } else { 30 })
  var project = project_with(at_unix_seconds(stamped), at_unix_seconds(seconds))

  project.pin(mark(7732, 7700))
  study = Study(project)
  expect study.stretches.map(stretch => stretch.pairs.size) == [12]

  // A line passes through the mean of its pairs, so all 2 s are shared out, but for rounding.
  moved_back = List.filled_by(12, at => study.evidence.station[at].stamp - study.time_of(at))
  expect (moved_back.sum() - 12 * 30_000 - 2000).abs() <= 6
}

test "a winter whose clock is reset to 1970 eight times is corrected in its recorded order" {
  winter = volcano.simulate_winter(Recipe {
    seed: 1,
    days: 90.0,
    tremors_a_day: 4.5,
    lag_seconds: 0.0,
    // The first reset takes back all the years since 1970, and each later one its ten days.
    upsets: List.filled_by(8, at => Upset {
      on_day: 10.0 * F64(at + 1),
      jump_seconds: -864_000.0 - if at == 0 { F64(volcano.autumn / 1000) } else { 0.0 },
      seconds_a_day: 2.0,
    }),
  })

  study = Study(project_of(winter))
  expect study.stretches.size == 9 and study.corrections.size == winter.truths.size
  for at, it in study.corrections {
    expect study.evidence.station[at].line == at + 1
    expect (it.time - winter.truths[at].arrival).abs() <= it.uncertainty
  }
}

test "a clock that ends the winter being reset at every tremor keeps its recorded order" {
  autumn = volcano.simulate_winter(Recipe { seed: 1, days: 50.0, tremors_a_day: 3.0 })

  // With a failing battery, each stamp is only the seconds since the station last woke.
  wakings = List.filled_by(130, at => "{at * 24_103 % 40_000}\n").join("")
  study = Study(Project { ..project_of(autumn), station_text: autumn.station + wakings })
  expect study.evidence.station.map(tremor => tremor.line)
    == List.filled_by(autumn.truths.size + 130, at => at + 1)
  for at in autumn.truths.size..study.corrections.size {
    expect study.time_of(at) > volcano.autumn and study.corrections[at].standing != :verified
  }
}

fn as_heard(tremors: [(Stamp, i8?)]) -> List<Heard> {
  tremors.map(((stamp, strength)) => Heard { stamp, strength: strength.map(it => "{it}") else "" })
}

// The claims say nothing about a call that panics, so this looks for one.
test "any lists, pins, floors, settings and step can be studied" (
  station: List<(Stamp, i8?)>,
  neighbor: List<(Stamp, i8?)>,
  station_floor: Floor,
  neighbor_floor: Floor,
  pins: List<(u8, u8)>,
  settings: Settings,
  step: Step,
) {
  var project = Project {
    ..project_with(as_heard(station), as_heard(neighbor)),
    settings,
    station_floor,
    neighbor_floor,
    step,
  }

  evidence = Study(project).evidence
  if station.is_empty() or neighbor.is_empty() { return }
  for (here, there) in pins {
    project.pin(
      Mark.of(
        Pair { station: Int(here) % station.size, neighbor: Int(there) % neighbor.size },
        evidence,
      )
    )
  }

  study = Study(project)
  expect pins.is_empty() or study.corrections.size == station.size
  for it in study.corrections { expect it.uncertainty > 0 and stamps.iso(it.time).size == 24 }
  expect report.as_csv(study).lines().size == study.corrections.size + 1
}
