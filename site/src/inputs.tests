import test_tabs { BrowserTab, css, role }
import ./helpers/exports { export_file, export_rows }
import ./helpers/lists { at_times }
import ./helpers/page { figures, headline, messages, messages_after, open_saved, set, settle }
import ./helpers/projects { strong_and_weak, strong_tremors, twelve_project, unequal_project }

with test_tabs

test "a list holds 20,000 tremors, and the page says how many of its clear ones aren't matched" {
  set_time_limit(120s)
  station = strong_and_weak(weak: 19_989, from: "00:00:00.5", interval: 1000)
  is_off = each(false, true)
  tab = open_saved(
    project: unequal_project(floor: if is_off { :off } else { :at(2.0) }, station: station)
  )
  expect tab.texts(css(".problems > *"))
    == ["1 line is left out.", "Line 20001 is past the limit of 20,000 tremors."]
  if is_off {
    expect tab.texts(css(".station .unmatched strong")) == ["15,000 weren't matched."]
  } else {
    expect tab.count(css(".unmatched")) == 0
      and figures(tab)[..2] == ["11 of 11", "18,553 of 20,000"]
  }
}

const station_floor = "Floor for the station"
const neighbor_floor = "Floor for the neighbor"

fn floor_reports(tab: BrowserTab) -> List<Text> { tab.texts(css(".floor-report")) }

test "under each list is its floor, who chose it, and how many tremors are faint" {
  tab = open_saved(project: unequal_project())
  expect floor_reports(tab)
    == ["Floor 2 (automatic). 390 tremors are faint.", "No floor (automatic). 0 tremors are faint."]
  expect figures(tab)[..2] == ["12 of 12", "379 of 402"]

  set(tab, station_floor, "0.5")
  expect floor_reports(tab)[0] == "Floor 0.5 (your choice). 0 tremors are faint."
  expect headline(tab) == "No shared rhythm was found."

  tab.click(station_floor)
  tab.click(role(:option, "Automatic"))
  settle()
  expect tab.value(station_floor) == "Automatic" and figures(tab)[0] == "12 of 12"
  tab.click(station_floor)
  tab.click(role(:option, "None"))
  set(tab, neighbor_floor, "2.5")
  expect floor_reports(tab) == [
    "No floor (your choice). 0 tremors are faint.",
    "Floor 2.5 (your choice). 12 tremors are faint.",
  ]
  expect headline(tab) == "No shared rhythm was found." and messages(tab) == []
}

test "a floor is refused or saved, Undo takes it back, and new lists start on Automatic" {
  tab = open_saved(project: unequal_project())
  expect messages_after(tab, station_floor, "-0.5") == []
  expect messages_after(tab, station_floor, each("abc", ""))
    == ["A floor is Automatic, None or a number such as 1.5 or 1500."]
  expect tab.value(station_floor) == "-0.5"
  tab.reload()
  settle()
  expect tab.value(station_floor) == "-0.5"

  set(tab, station_floor, "2")
  expect figures(tab)[0] == "12 of 12"
  tab.click("Undo")
  settle()
  expect tab.value(station_floor) == "-0.5"
  expect floor_reports(tab)[0] == "Floor -0.5 (your choice). 0 tremors are faint."

  set(tab, neighbor_floor, "none")
  expect tab.value(neighbor_floor) == "None"
  for target in each(["New lists"].list(), ["Examples", "Reset to 1970"].list()) {
    tab.click(target)
  }

  tab.click("Replace")
  expect tab.value(station_floor) == "Automatic" and tab.value(neighbor_floor) == "Automatic"
}

test "work that was saved before floors and steps opens whole, on Automatic and at 0.001 s" {
  tab = test_tabs.open_blank_tab()
  tab.store(
    :local,
    "project",
    """
      \{"station_text": "50 1\\n90 2", "neighbor_text": "7\\n20",
      "settings": \{"lag": 3.0, "lag_doubt": 0.2, "spread": 1.0, "most_drift_a_day": 20.0,
      "fewest_pairs": 6, "may_sort": false},
      "pins": [\{"station": \{"stamp": 50000, "repeat": 0}, "neighbor": \{"stamp": 7000, "repeat": 0}}],
      "bars": [\{"station": \{"stamp": 90000, "repeat": 0}, "neighbor": \{"stamp": 20000, "repeat": 0}}]}
      """,
  )
  tab.visit("/")
  settle()
  expect tab.value("Station to correct") == "50 1\n90 2"
    and tab.value("Trusted neighbor") == "7\n20"
  expect tab.value("Tremors reach the station later by") == "3"
  expect tab.texts(css(".rulings .deed")) == ["Pinned", "Not a pair"]
  expect tab.value(step_choice) == "thousandth"
  expect tab.value(station_floor) == "Automatic" and tab.value(neighbor_floor) == "Automatic"
}

// Exports, and returns what the column `faint` has for line 187.
fn is_187_faint(tab: BrowserTab) -> Text { export_rows(tab)[186].cell("faint") }

test "a faint tremor is paired only by a pin, which outlasts any floor" {
  neighbor = strong_tremors() + at_times("02:59:30", strength: "2")
  tab = open_saved(project: unequal_project(floor: :at(2.0), neighbor: neighbor))
  expect figures(tab)[0] == "12 of 12" and is_187_faint(tab) == "yes"

  tab.type("Search", "03:00:00")
  settle()
  tab.click(css(".ledger button", text: "2025-11-03 03:00:00.000"))
  tab.click("Later at the neighbor")
  tab.click("Pin")
  settle()
  expect figures(tab)[0] == "13 of 13" and is_187_faint(tab) == "no"
  expect floor_reports(tab)[0] == "Floor 2 (your choice). 389 tremors are faint."

  set(tab, station_floor, "3")
  expect figures(tab)[..2] == ["1 of 1", "0 of 402"]
  expect floor_reports(tab)[0] == "Floor 3 (your choice). 401 tremors are faint."

  set(tab, station_floor, "2")
  tab.click("Unpin")
  settle()
  expect figures(tab)[0] == "12 of 12" and is_187_faint(tab) == "yes"
}

const step_choice = "Give times to"

fn choose_step(tab: BrowserTab, label: Str) {
  tab.type(step_choice, label)
  settle()
}

fn first_corrected(tab: BrowserTab) -> Text { tab.texts(css(".ledger tbody td:nth-child(3)"))[0] }

test "the step is saved, Undo takes it back, and new lists start at 0.001 s" {
  tab = open_saved(project: twelve_project())
  expect tab.texts(css("#step option")) == ["0.001 s", "0.01 s", "0.1 s", "1 s"]
  choose_step(tab, "1 s")
  tab.reload()
  settle()
  expect tab.value(step_choice) == "second" and first_corrected(tab) == "2025-11-03 00:10:07"

  choose_step(tab, "0.1 s")
  expect first_corrected(tab) == "2025-11-03 00:10:07.0"
  if each(false, true) { tab.click("Undo") } else { tab.press_in(step_choice, "ctrl+z") }
  settle()
  expect tab.value(step_choice) == "second" and first_corrected(tab) == "2025-11-03 00:10:07"

  for target in each(["New lists"].list(), ["Examples", "Reset to 1970"].list()) {
    tab.click(target)
  }

  tab.click("Replace")
  expect tab.value(step_choice) == "thousandth"
}

test "back at 0.001 s, the export is what it was before there were steps" {
  tab = open_saved(project: twelve_project(step: :second))
  choose_step(tab, "0.001 s")
  expect export_file(tab)
    == """
      line,recorded_time,corrected_time,uncertainty_s,clock_error_s,strength,status,note,partner_time,pinned,warning,faint
      1,2025-11-03T00:10:37.000Z,2025-11-03T00:10:07.000Z,0.696,30.000,,verified,,2025-11-03T00:10:07.000Z,no,,no
      2,2025-11-03T00:24:11.249Z,2025-11-03T00:23:41.249Z,0.669,30.000,,verified,,2025-11-03T00:23:41.249Z,no,,no
      3,2025-11-03T01:01:49.250Z,2025-11-03T01:01:19.250Z,0.601,30.000,,verified,,2025-11-03T01:01:19.250Z,no,,no
      4,2025-11-03T01:09:22.499Z,2025-11-03T01:08:52.499Z,0.589,30.000,,verified,,2025-11-03T01:08:52.499Z,no,,no
      5,2025-11-03T01:40:33.500Z,2025-11-03T01:40:03.500Z,0.543,30.000,,verified,,2025-11-03T01:40:03.500Z,no,,no
      6,2025-11-03T02:28:06.744Z,2025-11-03T02:27:36.744Z,0.497,30.000,,verified,,2025-11-03T02:27:36.744Z,no,,no
      7,2025-11-03T03:42:44.745Z,2025-11-03T03:42:14.745Z,0.510,30.000,,verified,,2025-11-03T03:42:14.745Z,no,,no
      8,2025-11-03T04:06:18.995Z,2025-11-03T04:05:48.995Z,0.535,30.000,,verified,,2025-11-03T04:05:48.995Z,no,,no
      9,2025-11-03T04:11:55.004Z,2025-11-03T04:11:25.004Z,0.542,30.000,,verified,,2025-11-03T04:11:25.004Z,no,,no
      10,2025-11-03T05:01:27.050Z,2025-11-03T05:00:57.050Z,0.619,30.000,,verified,,2025-11-03T05:00:57.050Z,no,,no
      11,2025-11-03T05:19:39.949Z,2025-11-03T05:19:09.949Z,0.652,30.000,,verified,,2025-11-03T05:19:09.949Z,no,,no
      12,2025-11-03T06:00:29.600Z,2025-11-03T05:59:59.600Z,0.732,30.000,,verified,,2025-11-03T05:59:59.600Z,no,,no

      """.replace("\n", "\r\n")
  expect messages(tab) == ["Exported 12 times."]
}
