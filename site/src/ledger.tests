import test_tabs { BrowserTab, css }
import ./helpers/page { figures, open_example, open_lists, open_saved, pin_lines, set }
import ./helpers/projects {
  doubtful_project, jump_back_project, strong_and_weak, twelve_project, unequal_project,
}
import ./standings { Standing }

with test_tabs

fn row(tab: BrowserTab, recorded: Str) -> List<Text> {
  tab.type("Search", recorded)
  test_tabs.wait(1s)
  tab.texts(css(".ledger tbody td"))
}

test "the table shows each tremor's correction and standing" {
  tab = open_lists()
  pin_lines(tab, 10, 10)
  set(tab, "Pairs to verify a stretch", "8")
  expect tab.count(css(".ledger tbody tr")) == 10 and tab.is_visible("1–10 of 16")
  expect row(tab, "05:10:30") == [
    "10",
    "2025-11-03 05:10:30.000",
    "2025-11-03 05:00:00.000",
    "±0.69 s",
    "+10 min 30 s",
    "1.5",
    "Pinned",
    "Verified",
  ]
  expect row(tab, "02:00:30") == [
    "6",
    "2025-11-03 02:00:30.000",
    "2025-11-03 02:00:00.000",
    "±0.61 s",
    "+30.0 s",
    "1.5",
    "Alone",
    "Unverified: too few pairs",
  ]
  tab.click("The neighbor's times")
  expect row(tab, "03:42:00") == ["8", "2025-11-03 03:42:00.000", "2.5", "Paired"]
}

test "the table, the card and the summary go by the times in steps" {
  tab = open_saved(project: twelve_project(step: :second))

  // Line 4 is rounded back by 0.499 s, and the upper median of the uncertainties is line 7's.
  expect figures(tab) == ["12 of 12", "12 of 12", "+30.5 s", "±0.77 s"]
  expect row(tab, "01:40:33")[..5]
    == ["5", "2025-11-03 01:40:33.500", "2025-11-03 01:40:04", "±1.04 s", "+29.5 s"]
  tab.click(css(".ledger button", text: "2025-11-03 01:40:33.500"))
  expect tab.texts(css(".tremor.station .facts > *"))
    == ["Line 5", "2025-11-03 01:40:33.500", "→ 2025-11-03 01:40:04 ±1.04 s"]
}

test "tremors that are decades apart can be chosen from the tables, in either order" {
  tab = open_lists(station: "100\n400")
  tab.click("The neighbor's times")
  tab.click(css(".ledger button", text: "2025-11-03 01:01:00.000"))
  tab.click("Corrected times")
  tab.click(css(".ledger button", text: "1970-01-01 00:06:40.000"))
  tab.click("Pin")
  test_tabs.wait(1s)
  expect tab.texts(css(".ledger tbody td:nth-child(3)"))
    == ["2025-11-03 00:56:00.000", "2025-11-03 01:01:00.000"]
}

test "the table calls a time unverified, whatever the reason" {
  tab = open_saved(project: doubtful_project())
  status = css(".ledger tbody td:last-child")
  expect tab.texts(status)[7..] == [
    "Unverified: too few pairs",
    "Unverified: between two stretches",
    "Unverified: next to a jump",
  ]
  tab.click("Next page")
  expect tab.texts(status)[..3] == ["Verified", "Unverified: out of order", "Verified"]
  expect tab.texts(status)[8] == "Unverified: no pairs around it"

  sorted = open_saved(project: jump_back_project(is_sorted: true))
  expect sorted.texts(status)[5..7] == ["Verified", "Unverified: stamp shown twice"]
}

// Whether all of the table is in the window, with nothing in it cut off or left to scroll to.
fn is_all_in_sight(tab: BrowserTab) -> Bool {
  panel = tab.bounding_box(css(".ledger"))
  cells = css(".ledger th, .ledger td")
  tab.bounding_boxes(cells).all(it => panel.x < it.x and it.x + it.width < panel.x + panel.width)
    and not tab.overflows_horizontally(cells)
    and not tab.overflows_horizontally(css("html, .ledger, .ledger div:has(> table)"))
}

fn show_unverified(tab: BrowserTab) {
  tab.click("Filter by Status")
  tab.click(css("[popover] label", showing: "Unverified"))
  tab.click(css(".summary h2"))
}

test "at 1280 pixels, the example's unverified times show every column and their whole reason" {
  tab = open_example()
  tab.resize(1280, 800)
  show_unverified(tab)
  expect tab.count(css(".ledger th")) == 8 and tab.is_visible("1–10 of 13")
  expect tab.texts(css(".ledger tbody td:last-child")).all(it => it.starts_with("Unverified: "))
  expect is_all_in_sight(tab)
  tab.click("Next page")
  expect is_all_in_sight(tab)
}

test "from 1280 pixels up, both tables fit, with every reason and the longest of each figure" {
  set_time_limit(120s)
  is_sorted = each(false, true)
  var project = if is_sorted { jump_back_project(is_sorted: true) } else { doubtful_project() }
  strength = " -0.0000012345678901234567"
  project.station_text = "\n".repeat(10_000) + project.station_text.replace(" 1.5", strength)
  project.neighbor_text = project.neighbor_text.replace(" 2.5", strength)
  tab = open_saved(project: project)
  tab.type("Rows per page", "25")
  statuses = tab.texts(css(".ledger tbody td:last-child"))
  expected = Standing.all.filter(it => it != :verified and (it == :shown_twice) == is_sorted)
  expect expected.all(it => statuses.has("Unverified: {it.reason}"))

  // A scroll bar can take 17 of the window's pixels.
  for width in [1280 - 17, 1280, 1366, 1440, 1600, 2560] {
    tab.resize(width, 800)
    expect is_all_in_sight(tab)
  }

  tab.resize(1280 - 17, 800)
  for heading in tab.texts(css(".ledger th")) {
    tab.click(css(".ledger th button", showing: heading))
    expect is_all_in_sight(tab)
  }

  tab.click("The neighbor's times")
  expect is_all_in_sight(tab)
}

test "both tables call a tremor faint, and can be filtered by that" {
  var project =
    unequal_project(floor: :at(2.0), neighbor: strong_and_weak(weak: 30, from: "07:00:00"))
  project.neighbor_floor = :at(1.0)
  tab = open_saved(project: project)
  for (title, count) in [("Corrected times", 390), ("The neighbor's times", 30)] {
    tab.click(title)
    tab.click("Filter by Partner")
    tab.click(css("[popover] label", showing: "Faint"))
    tab.click(css(".summary h2"))
    expect tab.is_visible("1–10 of {count}")
    expect tab.texts(css(".ledger tbody td")).count(it => it == "Faint") == 10
  }
}
