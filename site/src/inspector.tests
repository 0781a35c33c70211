import test_tabs { BrowserTab, css }
import ./helpers/page {
  choose, figures, headline, open_lists, open_saved, path_starts, pin_lines, set, settle,
}
import ./helpers/projects { doubtful_project, jump_back_project, station_list }

with test_tabs

fn said(tab: BrowserTab) -> Text { tab.texts(css(".decision p"))[0] }

fn facts(tab: BrowserTab, side: Str) -> List<Text> { tab.texts(css(".tremor.{side} .facts > *")) }

// The close-up starts out showing 572.4 minutes, from 11.2 before midnight.
fn click_at(tab: BrowserTab, minutes: F64, down: F64) {
  chart = css(".ribbon .chart")
  box = tab.bounding_box(chart)
  tab.point_at(chart, (minutes + 11.2) / 572.4 * box.width, down * box.height)
  tab.pointer_down()
  tab.pointer_up()
}

test "a click chooses a tremor with its partner, and a click on nothing lets go" {
  tab = open_lists()
  click_at(tab, 310.5, 0.2)
  expect facts(tab, "station")
    == ["Line 10, strength 1.5", "2025-11-03 05:10:30.000", "→ 2025-11-03 05:00:00.000 ±0.69 s"]
  expect facts(tab, "neighbor") == ["Line 10, strength 2.5", "2025-11-03 05:00:00.000"]
  expect said(tab) == "Paired by the matching. It's 0.00 s from the fit."
  click_at(tab, 376.0, 0.8)
  expect said(tab)
    == "The fit puts the clock at +10 min 30 s. Pinning these makes that −1 h 6 min, and undoes 3 pairs."
  click_at(tab, 505.0, 0.8)
  expect facts(tab, "station") == ["No tremor chosen at the station"]
}

test "a pin that fits nothing is kept, in an unverified stretch, until it's undone" {
  tab = open_lists()
  pin_lines(tab, 6, 7)
  expect said(tab) == "Pinned. No other pair agrees with it."
  expect facts(tab, "station")[2..]
    == ["→ 2025-11-03 02:50:00.000 ±1.20 s", "Unverified: too few pairs"]
  expect path_starts(tab, ".ribbon .pinned").size == 1
    and path_starts(tab, ".error-chart .pins").size == 1

  // The pin crosses the pair at minute 147, which leaves just the last seven pairs verified.
  expect figures(tab)[..2] == ["15 of 16", "7 of 16"]
  set(tab, "One tremor may differ by", "0.01")
  tab.reload()
  settle()
  expect path_starts(tab, ".ribbon .pinned").size == 1
  choose(tab, "station", 6)
  tab.click("Unpin")
  settle()
  expect figures(tab)[..2] == ["15 of 16", "14 of 16"]
  tab.click("Undo")
  settle()
  expect figures(tab)[1] == "7 of 16"
}

test "a pin can't take another pin's tremor, or cross it" {
  tab = open_lists()
  pin_lines(tab, 3, 3)
  choose(tab, "neighbor", 4)
  expect said(tab) == "One of these is pinned to another, and a tremor can have only one partner."
  expect not tab.is_visible("Pin")
  choose(tab, "station", 2)
  choose(tab, "neighbor", 5)
  expect said(tab)
    == "These are on opposite sides of a pin, so pairing them would change the order."
  tab.click("Go to that pin")
  expect said(tab) == "Pinned. It's 0.00 s from the fit."
    and facts(tab, "station")[0].starts_with("Line 3,")
}

test "a pair can be ruled out, and allowed again" {
  tab = open_lists()
  choose(tab, "station", 12)
  tab.click("Not a pair")
  settle()
  expect figures(tab)[0] == "14 of 16"
    and said(tab) == "You've said that these aren't the same tremor."
  tab.click("Allow again")
  settle()
  expect figures(tab)[0] == "15 of 16"
}

test "lists with no rhythm in common can be pinned by hand" {
  tab = open_lists(station: "100\n400", neighbor: "7000\n7300.5")
  choose(tab, "station", 1)
  choose(tab, "neighbor", 1)
  expect said(tab) == "Pinning these puts the clock at −1 h 55 min."
  tab.click("Pin")
  settle()
  expect headline(tab) == "There are too few pairs to be sure what the clock did."
  expect figures(tab) == ["2 of 2", "0 of 2"]
}

test "the choice follows its tremor when the list is edited, and goes when that's deleted" {
  tab = open_lists()
  choose(tab, "station", 16)
  tab.type("Station to correct", "1762128000\n{station_list()}")
  settle()
  expect facts(tab, "station")[..2] == ["Line 17, strength 1.5", "2025-11-03 09:10:30.000"]
  tab.type("Station to correct", "1762128000")
  settle()
  expect facts(tab, "station") == ["No tremor chosen at the station"]
}

test "a chosen tremor says why it's unverified, whatever the reason" {
  tab = open_saved(project: doubtful_project())
  said = [8, 9, 10, 11, 12, 19].map(line => {
    choose(tab, "station", line)
    tab.texts(css(".tremor.station .unsure")).join("")
  })

  expect said == [
    "Unverified: too few pairs",
    "Unverified: between two stretches",
    "Unverified: next to a jump",
    "",
    "Unverified: out of order",
    "Unverified: no pairs around it",
  ]
  expect figures(tab)[1] == "7 of 19"

  sorted = open_saved(project: jump_back_project(is_sorted: true))
  choose(sorted, "station", 12)
  expect facts(sorted, "station")[2..]
    == ["→ 2025-11-03 04:21:00.000 ±1 h", "Unverified: stamp shown twice"]
}
