import json
import test_tabs { BrowserTab, css, open_tab }
import ./helpers/page {
  choose, headline, open_lists, open_saved, path_starts, pin_lines, rulings_shown, set, settle,
}
import ./helpers/projects { neighbor_list, station_list }
import ./project { Tag }

with test_tabs

test "a dozen pins outlast every change that isn't meant to remove one" {
  tab = open_saved()
  for line in [1, 2, 3, 4, 5, 8, 9, 10, 11, 12, 13, 14] { pin_lines(tab, line, line) }
  choose(tab, "station", 16)
  choose(tab, "neighbor", 16)
  tab.click("Not a pair")
  settle()
  before = rulings_shown(tab)
  expect tab.texts(css(".rulings .deed")) == List<Text>.filled(12, "Pinned") + ["Not a pair"]

  set(tab, "Tremors reach the station later by", "-4")
  set(tab, "That average is known to", "1")
  set(tab, "One tremor may differ by", "0.01")
  set(tab, "Most drift in a day", "0.1")
  set(tab, "Pairs to verify a stretch", "100")
  set(tab, "Floor for the station", "9")
  set(tab, "Floor for the neighbor", "9")
  tab.type("Give times to", "1 s")
  tab.type("Station to correct", "1762128000\n{station_list()}")
  tab.add_file("hut.txt", "text/plain", "1762127000\n{neighbor_list()}".bytes)
  tab.type("Open a file for the neighbor", "hut.txt")
  settle()
  expect tab.value("Trusted neighbor").starts_with("1762127000")
  tab.add_file("askja.txt", "text/plain", "1762127500\n{station_list()}".bytes)
  tab.type("Open a file for the station", "askja.txt")
  tab.type("Trusted neighbor", "1762127000\n{neighbor_list()}\n")
  settle()
  tab.click("New lists")
  tab.click("Replace")
  expect rulings_shown(tab) == []
  tab.click("Undo")
  tab.reload()
  settle()
  expect tab.value("Station to correct").starts_with("1762127500")
  expect rulings_shown(tab) == before and path_starts(tab, ".error-chart .pins").size == 12
}

// Another tab pins the first tremors, and this one is frozen, so it doesn't hear of that.
fn pin_elsewhere(tab: BrowserTab) {
  var theirs = json.decode<Project>(tab.stored(:local, "project") else panic("nothing is saved"))
  theirs.pin(Mark {
    station: Tag { stamp: 1_762_128_630_000, repeat: 0 },
    neighbor: Tag { stamp: 1_762_128_600_000, repeat: 0 },
  })

  tab.store(:local, "project", json.encode(theirs), is_heard: false)
}

test "a tab that has missed another tab's pin doesn't erase it" {
  deed = each("pin", "set", "floor", "step", "type and undo", "undo", "redo")
  tab = open_saved()
  pin_lines(tab, 3, 3)
  if deed == "redo" { tab.click("Undo") }
  pin_elsewhere(tab)
  match deed {
    "pin" => pin_lines(tab, 4, 4)
    "set" => set(tab, "Pairs to verify a stretch", "8")
    "floor" => set(tab, "Floor for the station", "9")
    "step" => tab.type("Give times to", "1 s")
    "type and undo" => {
      tab.type("Station to correct", "{station_list()}\n1762161630")
      tab.click("Undo")
    }
    "undo" => tab.click("Undo")
    else => tab.click("Redo")
  }

  tab.reload()
  settle()
  pinned_at = tab.texts(css(".rulings .when")).map(when => "{when[11..16]}")
  expect pinned_at.join(" ") == match deed {
    "pin" => "01:01 00:10 01:08"
    "redo" => "00:10"
    else => "01:01 00:10"
  }
}

test "two tabs that pin by turns keep each other's pins" {
  tabs = [open_saved(), test_tabs.open_tab("/")]
  settle()
  for line in 1..=4 { pin_lines(tabs[line % 2], line, line) }
  expect rulings_shown(tabs[0]).size == 4 and rulings_shown(tabs[1]) == rulings_shown(tabs[0])
}

test "pins add up even when they can't be saved" {
  tab = open_saved()
  tab.set_storage_full(true)
  for line in 1..=3 { pin_lines(tab, line, line) }
  tab.click("Undo")
  expect rulings_shown(tab).size == 2
}

test "Undo brings back a list that was pasted over by mistake" {
  tab = open_lists(station: "", neighbor: "")
  tab.paste("Station to correct", station_list())
  tab.press("ctrl+a")
  tab.paste("Station to correct", neighbor_list())
  tab.click("Undo")
  expect tab.value("Station to correct") == station_list()
}

const two_lines = "1762 1\n1762 2"

type Edit = add_key | backspace | add_list | cut_line | replace_all | clear

fn Edit.applied_to(self, text: Str) -> Text {
  match self {
    :add_key => "{text}7"
    :backspace => text.first_bytes(max(0, text.size - 1))
    :add_list => "{text}\n{two_lines}"
    :cut_line => "{text.cut('\n').1 else ""}"
    :replace_all => text.replace("1762", "1763")
    :clear => ""
  }
}

fn make(tab: BrowserTab, step: Edit) {
  tab.type("Station to correct", step.applied_to(tab.value("Station to correct")))
}

test "whatever was typed before, Undo takes back just an edit that erases more than a key" {
  set_time_limit(120s)
  tab = open_saved()
  for earlier in Edit.all {
    for erasure in Edit.all[3..] {
      tab.type("Station to correct", two_lines)
      for step in [earlier, Edit.add_list, Edit.add_key] { make(tab, step) }
      before = tab.value("Station to correct")
      make(tab, erasure)
      tab.click("Undo")
      expect tab.value("Station to correct") == before
    }
  }
}

test "a run of typing is one step, and another tab's edit ends the history" {
  tab = open_lists()
  tab.type("Station to correct", "1")
  tab.type("Station to correct", "12")
  tab.click("Undo")
  expect tab.value("Station to correct") == station_list()

  other = open_tab("/")
  other.type("Trusted neighbor", "5")
  settle()
  expect tab.value("Trusted neighbor") == "5"
    and tab.is_disabled("Undo")
    and tab.is_disabled("Redo")
}

test "lists outlast a reload, and Undo brings back ones that were replaced" {
  tab = open_lists()
  tab.reload()
  expect tab.is_disabled("Undo")
  tab.click("New lists")
  tab.click("Cancel")
  expect tab.value("Station to correct") == station_list()
  tab.click("New lists")
  tab.click("Replace")
  expect tab.value("Station to correct") == "" and tab.is_focused("Station to correct")
  tab.click("Undo")
  settle()
  expect headline(tab) == "The clock jumped once."
  tab.click("Redo")
  expect tab.value("Trusted neighbor") == ""
}

test "the page still works when nothing can be saved" {
  tab = open_lists(station: "")
  tab.set_storage_full(true)
  tab.type("Station to correct", station_list())
  settle()
  expect headline(tab) == "The clock jumped once."
}
