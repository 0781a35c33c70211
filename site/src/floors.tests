import test_tabs { BrowserTab, css, role }
import ./helpers/exports { export_rows }
import ./helpers/lists { at_times }
import ./helpers/page { figures, headline, messages, messages_after, open_saved, set, settle }
import ./helpers/projects { strong_tremors, unequal_project }

expect parse("Automatic") == Floor.automatic
expect parse(" none ") == Floor.off
expect parse("2") == Floor.at(2.0)
expect parse("-0.5") == Floor.at(-0.5)
expect parse("−1,5") == Floor.at(-1.5)
expect parse("0,125") == Floor.at(0.125)
expect parse("3e-9") == Floor.at(0.000000003)

test "anything else is refused" {
  text = each("", "abc", "2 3", "1,500", "-1,500", "1,2,3", "NaN", "Infinity", "1e999")
  expect parse(text) is none
}

test "a floor reads back as it's shown" (strength: F64) {
  if strength.is_finite() {
    expect parse(Floor.at(strength).label()) == Floor.at(strength)
  }
}

const station_floor = "Floor for the station"
const neighbor_floor = "Floor for the neighbor"

fn floor_reports(tab: BrowserTab) -> List<Text> { tab.texts(css(".floor-report")) }

test "under each list is its floor, who chose it, and how many tremors are faint" with test_tabs {
  tab = open_saved(project: unequal_project())
  expect floor_reports(tab)
    == ["Floor 2 (automatic). 390 tremors are faint.", "No floor (automatic). 0 tremors are faint."]
  expect figures(tab)[..2] == ["12 of 12", "379 of 402"]

  set(tab, station_floor, "0.5")
  expect floor_reports(tab)[0] == "Floor 0.5 (your choice). 0 tremors are faint."
  expect headline(tab) == "No shared rhythm was found."

  tab.click(station_floor)
  tab.click(role(:option, "Automatic"))
  settle()
  expect tab.value(station_floor) == "Automatic" and figures(tab)[0] == "12 of 12"
  tab.click(station_floor)
  tab.click(role(:option, "None"))
  set(tab, neighbor_floor, "2.5")
  expect floor_reports(tab) == [
    "No floor (your choice). 0 tremors are faint.",
    "Floor 2.5 (your choice). 12 tremors are faint.",
  ]
  expect headline(tab) == "No shared rhythm was found." and messages(tab) == []
}

test "a floor is refused or saved, Undo takes it back, and new lists start on Automatic"
    with test_tabs {
  tab = open_saved(project: unequal_project())
  expect messages_after(tab, station_floor, "-0.5") == []
  expect messages_after(tab, station_floor, each("abc", ""))
    == ["A floor is Automatic, None or a number such as 1.5 or 1500."]
  expect tab.value(station_floor) == "-0.5"
  tab.reload()
  settle()
  expect tab.value(station_floor) == "-0.5"

  set(tab, station_floor, "2")
  expect figures(tab)[0] == "12 of 12"
  tab.click("Undo")
  settle()
  expect tab.value(station_floor) == "-0.5"
  expect floor_reports(tab)[0] == "Floor -0.5 (your choice). 0 tremors are faint."

  set(tab, neighbor_floor, "none")
  expect tab.value(neighbor_floor) == "None"
  for target in each(["New lists"].list(), ["Examples", "Reset to 1970"].list()) {
    tab.click(target)
  }

  tab.click("Replace")
  expect tab.value(station_floor) == "Automatic" and tab.value(neighbor_floor) == "Automatic"
}

// Exports, and returns what the column `faint` has for line 187.
fn is_187_faint(tab: BrowserTab) -> Text { export_rows(tab)[186].cell("faint") }

test "a faint tremor is paired only by a pin, which outlasts any floor" with test_tabs {
  neighbor = strong_tremors() + at_times("02:59:30", strength: "2")
  tab = open_saved(project: unequal_project(floor: :at(2.0), neighbor: neighbor))
  expect figures(tab)[0] == "12 of 12" and is_187_faint(tab) == "yes"

  tab.type("Search", "03:00:00")
  settle()
  tab.click(css(".ledger button", text: "2025-11-03 03:00:00.000"))
  tab.click("Later at the neighbor")
  tab.click("Pin")
  settle()
  expect figures(tab)[0] == "13 of 13" and is_187_faint(tab) == "no"
  expect floor_reports(tab)[0] == "Floor 2 (your choice). 389 tremors are faint."

  set(tab, station_floor, "3")
  expect figures(tab)[..2] == ["1 of 1", "0 of 402"]
  expect floor_reports(tab)[0] == "Floor 3 (your choice). 401 tremors are faint."

  set(tab, station_floor, "2")
  tab.click("Unpin")
  settle()
  expect figures(tab)[0] == "12 of 12" and is_187_faint(tab) == "yes"
}
