// Drives the page, and reads back what it shows.
import json
import test_tabs { BrowserTab, css, open_blank_tab, open_tab, wait }
import ../project { Project }
import ./projects { neighbor_list, station_list, twelve_project, usual_project }

// Waits for the matching.
pub fn settle() { wait(1s) }

pub fn open_example() -> BrowserTab {
  tab = open_tab("/")
  settle()
  tab
}

pub fn open_lists(station: Str = station_list(), neighbor: Str = neighbor_list()) -> BrowserTab {
  tab = open_tab("/")
  tab.click("New lists")
  tab.paste("Station to correct", station)
  tab.paste("Trusted neighbor", neighbor)
  settle()
  tab
}

// Starting from a saved project spares a test the matching of the large example.
pub fn open_saved(project: Project = usual_project()) -> BrowserTab {
  tab = open_blank_tab()
  tab.store(:local, "project", json.encode(project))
  tab.visit("/")
  settle()
  tab
}

pub fn set(tab: BrowserTab, setting: Str, text: Str) {
  tab.type(setting, text)
  tab.press("enter")
  settle()
}

pub fn headline(tab: BrowserTab) -> Text { tab.texts(css(".summary h2"))[0] }

pub fn figures(tab: BrowserTab) -> List<Text> { tab.texts(css(".figures dd")) }

// Returns where each part of an SVG path begins, in thousandths of the chart from its top left.
pub fn path_starts(tab: BrowserTab, selector: Str) -> List<(F64, F64)> {
  path = tab.attribute(css(selector), "d") else panic("{selector} has no path")
  path.split('M').list()[1..].map(part => {
    numbers =
      part.replace("h", " ").replace("L", " ").replace("v", " ").replace("C", " ").words().list()
    (number(numbers[0]), number(numbers[1]))
  })
}

pub fn percent_in(tab: BrowserTab, selector: Str, name: Str) -> F64 {
  number(
    (tab.attribute(css(selector), name) else panic("{selector} has no {name}")).replace("%", "")
  )
}

fn number(text: Str) -> F64 { text.to_float() else panic("{text} isn't a number") }

// Steps through one list to the tremor on this line.
pub fn choose(tab: BrowserTab, side: Str, line: Int) {
  for _ in 0..20 {
    shown =
      tab.texts(css(".tremor.{side} small"))[0].cut(',').0.strip_prefix("Line ")?.to_int() else 0
    if shown == line { return }
    tab.click("{if shown < line { "Later" } else { "Earlier" }} at the {side}")
  }

  panic("the {side} has no line {line}")
}

pub fn pin_lines(tab: BrowserTab, station_line: Int, neighbor_line: Int) {
  choose(tab, "station", station_line)
  choose(tab, "neighbor", neighbor_line)
  tab.click("Pin")
  settle()
}

pub const station_field = "Station to correct"
pub const travel_time = "Tremors reach the station later by"

// Pastes the twelve, the station's first, so that the browser has its own history of the fields.
pub fn open_twelve() -> BrowserTab {
  twelve = twelve_project()
  open_lists(station: twelve.station_text, neighbor: twelve.neighbor_text)
}

pub fn both_lists(tab: BrowserTab) -> (Text, Text) {
  (tab.value(station_field), tab.value("Trusted neighbor"))
}

pub fn rulings_shown(tab: BrowserTab) -> List<Text> { tab.texts(css(".rulings .plain")) }

pub const settings_and_floors: List<Text> = [
  "Floor for the station", "Floor for the neighbor", travel_time, "That average is known to",
  "One tremor may differ by", "Most drift in a day", "Pairs to verify a stretch",
]

// What's saved, and what each field of the work shows.
pub fn work_in(tab: BrowserTab) -> List<Text> {
  settle()
  (station, neighbor) = both_lists(tab)
  [tab.stored(:local, "project") else "", station, neighbor].list()
    + settings_and_floors.map(field => tab.value(field))
}

// Returns the page's own toasts, and any notices from Stet.
pub fn messages(tab: BrowserTab) -> List<Text> {
  tab.texts(css(".toast, #notices"))
    .map(it => "{it.replace("×", "").trim()}")
    .filter(it => it != "")
}

// Types in a setting and leaves it. Returns what the page says about that, once it has gone again.
pub fn messages_after(tab: BrowserTab, setting: Str, text: Str) -> List<Text> {
  set(tab, setting, text)
  tab.focus("Search")
  said = messages(tab)
  test_tabs.wait(10s)
  said
}
