import test_tabs { css }
import ./helpers/page { settle }
import ./helpers/parts { mark }
import ./study { Study }

test "a pin follows its tremors when lines are added round them" {
  var project = Project { station_text: "50\n50\n90", neighbor_text: "7\n20" }
  project.pin(mark(50, 20, repeat: 1))
  expect Study(project).pairing.pairs == [Pair { station: 1, neighbor: 1 }]
  project.text(:station) = "1\n2\n50\n50\n90"
  expect Study(project).pairing.pairs == [Pair { station: 3, neighbor: 1 }]
}

test "an edit can strand a pin, but never loses it" {
  var project = Project { station_text: "50\n90", neighbor_text: "7\n20" }
  project.pin(mark(50, 7))
  project.pin(mark(90, 20))
  expect project.stranded_pins(Study(project).evidence) == []
  project.station_text = "50"
  expect project.stranded_pins(Study(project).evidence) == [mark(90, 20)]
  project.station_text = "90\n50"
  expect project.stranded_pins(Study(project).evidence) == [mark(90, 20)]
}

test "the latest ruling on a pair is the one that counts" {
  var project = Project {}
  project.bar(mark(1, 1))
  project.pin(mark(1, 1))
  project.pin(mark(1, 1))
  expect project.pins == [mark(1, 1)] and project.bars == []
}

test "saved work that has no floors or step opens whole, on Automatic and at 0.001 s"
    with test_tabs {
  tab = test_tabs.open_blank_tab()
  tab.store(
    :local,
    "project",
    """
      \{"station_text": "50 1\\n90 2", "neighbor_text": "7\\n20",
      "settings": \{"lag": 3.0, "lag_doubt": 0.2, "spread": 1.0, "most_drift_a_day": 20.0,
      "fewest_pairs": 6, "may_sort": false},
      "pins": [\{"station": \{"stamp": 50000, "repeat": 0}, "neighbor": \{"stamp": 7000, "repeat": 0}}],
      "bars": [\{"station": \{"stamp": 90000, "repeat": 0}, "neighbor": \{"stamp": 20000, "repeat": 0}}]}
      """,
  )
  tab.visit("/")
  settle()
  expect tab.value("Station to correct") == "50 1\n90 2"
    and tab.value("Trusted neighbor") == "7\n20"
  expect tab.value("Tremors reach the station later by") == "3"
  expect tab.texts(css(".rulings .deed")) == ["Pinned", "Not a pair"]
  expect tab.value("Give times to") == "thousandth"
  expect tab.value("Floor for the station") == "Automatic"
    and tab.value("Floor for the neighbor") == "Automatic"
}
