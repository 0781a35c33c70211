import test_tabs { BrowserTab, css, wait }
import ./helpers/page {
  choose, open_example, open_lists, open_saved, path_starts, percent_in, set, settle,
}
import ./helpers/projects { neighbor_list, station_list, unequal_project }

with test_tabs

const chart = css(".ribbon .chart")

// The whole window runs from minute 10 to minute 540, with 4% more at each end.
fn across(minutes: F64) -> F64 { (minutes - 10.0 + 21.2) / 572.4 * 1000.0 }

fn is_at(tab: BrowserTab, selector: Str, minutes: [F64]) -> Bool {
  starts = path_starts(tab, selector)
  starts.size == minutes.size
    and List
      .filled_by(starts.size, at => starts[at].0 - across(minutes[at]))
      .all(miss => miss.abs() < 0.1)
}

fn period(tab: BrowserTab) -> Text { tab.texts(css(".ribbon h3 small"))[0] }

const shared: List<F64> = [
  10.0, 23.0, 61.0, 68.0, 100.0, 147.0, 222.0, 251.0, 300.0, 319.0, 376.0, 410.0, 452.0, 465.0,
  540.0,
]

test "the station's tremors slide from their recorded times into line with the neighbor's" {
  tab = open_lists()
  recorded = shared.map(it => it + if it < 240.0 { 0.5 } else { 10.5 })
  expect is_at(tab, ".station .paired", recorded) and is_at(tab, ".threads", recorded)
  expect is_at(tab, ".station .lone", [120.5])
  expect is_at(tab, ".neighbor .paired", shared) and is_at(tab, ".neighbor .lone", [170.0])
  expect (tab.attribute(css(".threads"), "d") else "").ends_with(
    " {across(540.0).to_fixed(1)} 800.0"
  )

  tab.click(css(".ribbon button", text: "Corrected"))
  settle()
  expect is_at(tab, ".station .paired", shared) and is_at(tab, ".station .lone", [120.0])

  // A slide that's turned round halfway ends up where it was told to.
  tab.click("As recorded")
  wait(300ms)
  tab.click(css(".ribbon button", text: "Corrected"))
  settle()
  expect is_at(tab, ".threads", shared)
}

test "the buttons and keys zoom and move, but never off the lists" {
  tab = open_lists()
  expect period(tab) == "2 Nov 23:48 – 3 Nov 09:21" and tab.is_disabled("Zoom out")
  tab.click("Zoom in")
  expect period(tab) == "3 Nov 02:11 – 06:58"
  tab.press_in(chart, "right")
  expect period(tab) == "3 Nov 02:40 – 07:26"
  for _ in 0..10 { tab.press("right") }
  expect period(tab) == "3 Nov 04:35 – 09:21"
  tab.press("0")
  expect period(tab) == "2 Nov 23:48 – 3 Nov 09:21"
}

test "a drag moves the close-up, and an interrupted one lets go" {
  tab = open_lists()
  tab.click("Zoom in")
  width = tab.bounding_box(chart).width
  tab.finger_down(chart, width * 0.25, 100.0)
  tab.finger_move(chart, width * 0.5, 100.0)
  tab.cancel_touch()
  tab.point_at(chart, width * 0.9, 100.0)
  expect period(tab) == "3 Nov 01:00 – 05:46"
}

test "the close-up opens on the largest jump, and goes where the error chart is clicked" {
  tab = open_example()
  expect period(tab).starts_with("6 Jan")
  overview = css(".error-chart .chart")
  tab.point_at(overview, 1.0, 50.0)
  tab.pointer_down()
  tab.pointer_up()
  after_click = period(tab)
  expect after_click.contains("Oct")
  tab.point_at(overview, 300.0, 50.0)
  expect period(tab) == after_click
}

test "listening crosses the close-up in eight seconds, and can be stopped and begun again" {
  tab = open_lists()
  tab.click("Listen")
  wait(2s)
  expect path_starts(tab, ".playhead")[0].0.is_near(250.0, 10.0)
  tab.click("Stop")
  expect tab.count(css(".playhead")) == 0
  tab.click("Listen")
  wait(7s)
  expect tab.is_visible("Stop")
  wait(2s)
  expect tab.is_visible("Listen") and tab.count(css(".playhead")) == 0
}

test "lists that are pasted over others open afresh, wherever the close-up was" {
  set_time_limit(120s)
  tab = open_example()
  tab.click("Zoom in")
  tab.click("Zoom in")
  tab.type("Station to correct", station_list())
  tab.type("Trusted neighbor", neighbor_list())
  settle()
  expect period(tab) == "2 Nov 23:48 – 3 Nov 09:21"
}

test "the close-up marks what's unverified and what's chosen, and the chart above marks the close-up" {
  tab = open_lists()
  set(tab, "Pairs to verify a stretch", "8")
  expect percent_in(tab, ".ribbon rect.unverified", "x").is_near(across(10.0) / 10.0, 0.01)
  expect percent_in(tab, ".ribbon rect.unverified", "width").is_near(290.0 / 5.724, 0.01)
  choose(tab, "station", 10)
  expect is_at(tab, ".halo.station", [310.5]) and is_at(tab, ".halo.neighbor", [300.0])

  // That leaves 286.2 minutes in view, of the 545.9 in the chart above.
  tab.click("Zoom in")
  expect percent_in(tab, "rect.window", "width").is_near(286.2 / 5.459, 0.01)
}

test "a stronger tremor is drawn taller" {
  tab = open_lists(station: "10 5\n20 0.1\n30 900")
  tab.type("Trusted neighbor", "15")
  settle()

  // A trace's first swing is its highest point, and the top of the chart is 0.
  path = tab.attribute(css(".station .lone"), "d") else ""
  peaks = path.split('M')
    .list()[1..]
    .map(trace => trace.split('L').list()[1].cut(' ').1?.to_float() else panic("no swing"))
  expect peaks.size == 3 and peaks[2] < peaks[0] < peaks[1] < 200.0
}

test "the keyboard can find out which station is in which ear" {
  tab = open_saved()
  tab.press_in("As recorded", "shift+tab")
  settle()
  expect tab.is_visible("The station is in your left ear, and its neighbor in your right")
}

test "faint tremors are ticks behind the clear ones, until one is pinned" {
  tab = open_saved(project: unequal_project())
  while tab.is_enabled("Zoom out") { tab.click("Zoom out") }
  drawn = [".faint", ".lone", ".paired"].map(it => path_starts(tab, ".station {it}").size)
  expect drawn == [390, 0, 12] and path_starts(tab, ".neighbor .faint") == []
  expect tab.count(css(".station .faint ~ .lone ~ .paired")) == 1
  expect tab.has_text(css(".ribbon footer"), "The small ticks are faint ones.")

  tab.click(css(".ledger button", text: "2025-11-03 00:00:00.000"))
  tab.click("Later at the neighbor")
  tab.click("Pin")
  settle()
  expect path_starts(tab, ".station .faint").size == 389
}
