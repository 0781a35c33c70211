import json
import test_tabs { BrowserTab, css }
import ./helpers/page {
  both_lists, open_example, open_saved, open_twelve, pin_lines, rulings_shown, set, settle,
  travel_time,
}
import ./helpers/projects { station_list, usual_project }

with test_tabs

test "a look at an example or a slip on New lists doesn't lose the pins" {
  tab = open_saved()
  pin_lines(tab, 3, 3)
  for target in each(["New lists"].list(), ["Examples", "Reset to 1970"].list()) {
    tab.click(target)
  }

  tab.reload()
  settle()
  expect tab.value("Station to correct") == station_list() and rulings_shown(tab).size == 1
}

test "a tab that still shows an example asks before it replaces another tab's work" {
  tab = open_example()
  tab.store(:local, "project", json.encode(usual_project()), is_heard: false)
  tab.click("New lists")
  expect tab.is_visible("Replace your lists and pins?")
}

fn promise_in(tab: BrowserTab) -> Text { tab.texts(css("dialog p"))[0] }

test "the Replace dialog gives the limits of Undo" {
  tab = open_twelve()
  tab.click("New lists")
  expect promise_in(tab)
    == "Undo can bring them back. But it goes back 50 changes at most, and only until this page is closed or reloaded, or the work is changed in another tab."
}

// Each thing that may happen after Replace, and the words that would have to warn of it.
table Sequel   | words: Str {
  few_changes  | "49 changes"
  many_changes | "50 changes"
  other_tab    | "another tab"
  reload       | "reloaded"
  long_wait    | "hour"
}

test "Undo brings back replaced work, unless the dialog has said what would lose it" {
  set_time_limit(120s)
  sequel = Sequel.all[each(0..5)]
  tab = open_twelve()
  pasted = both_lists(tab)
  tab.click("New lists")
  is_warned = promise_in(tab).contains(sequel.words)
  tab.click("Replace")
  match sequel {
    :few_changes => for lag in 1..=49 { set(tab, travel_time, "{lag}") }
    :many_changes => for lag in 1..=50 { set(tab, travel_time, "{lag}") }
    :other_tab => set(test_tabs.open_tab("/"), travel_time, "1")
    :reload => tab.reload()
    :long_wait => test_tabs.wait(24h)
  }

  var presses = 0
  while tab.is_enabled("Undo") and both_lists(tab) != pasted {
    tab.click("Undo")
    presses += 1
  }

  expect (both_lists(tab) == pasted) == not is_warned
  if sequel == :few_changes { expect presses == 50 }
}
