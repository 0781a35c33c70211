import test_tabs { BrowserTab, css }
import ./page_helpers { choose, neighbor_list, open_saved, path_starts, set, settle, station_list }

with test_tabs

fn rulings_shown(tab: BrowserTab) -> List<Text> { tab.texts(css(".rulings .plain")) }

test "a dozen pins outlast every change that isn't meant to remove one" {
  tab = open_saved()
  for line in [1, 2, 3, 4, 5, 8, 9, 10, 11, 12, 13, 14] { page_helpers.pin(tab, line, line) }
  choose(tab, "station", 16)
  choose(tab, "neighbor", 16)
  tab.click("Not a pair")
  settle()
  before = rulings_shown(tab)
  expect tab.texts(css(".rulings .deed")) == List<Text>.filled(12, "Pinned") + ["Not a pair"]

  set(tab, "Tremors reach the station later by", "-4")
  set(tab, "That average is known to", "1")
  set(tab, "One tremor may differ by", "0.01")
  set(tab, "Most drift in a day", "0.1")
  set(tab, "Pairs to verify a stretch", "100")
  tab.type("Station to correct", "1762128000\n{station_list()}")
  tab.add_file("hut.txt", "text/plain", "1762127000\n{neighbor_list()}".bytes)
  tab.type("Open a file for the neighbor", "hut.txt")
  settle()
  tab.click("New lists")
  expect rulings_shown(tab) == []
  tab.click("Undo")
  tab.reload()
  settle()
  expect tab.value("Trusted neighbor").starts_with("1762127000")
  expect rulings_shown(tab) == before and path_starts(tab, ".error-chart .pins").size == 12
}
