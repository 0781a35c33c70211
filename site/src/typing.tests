import test_tabs { css }
import ./helpers/page {
  both_lists, headline, messages, messages_after, open_saved, open_twelve, pin_lines, rulings_shown,
  set, settings_and_floors, settle, travel_time, work_in,
}

with test_tabs

test "a refusal is said once, however the technician leaves the field" {
  tab = open_saved()
  expect messages_after(tab, "Most drift in a day", "30") == []
  tab.type("Most drift in a day", each("3000", "fast"))
  if each(false, true) { tab.press("tab") } else { tab.click("Without jumps") }
  settle()
  expect messages(tab) == ["“Most drift in a day” takes from 0.1 to 1000 seconds a day."]
  expect tab.value("Most drift in a day") == "30"

  // It isn't a step for Undo.
  tab.click("Undo")
  expect tab.value("Most drift in a day") == "20"
}

test "Ctrl+Z in a setting takes back the change, or else just the typing" {
  tab = open_twelve()
  pasted = both_lists(tab)
  set(tab, travel_time, "5")
  expect headline(tab) == "The clock was 25.0 s ahead."
  tab.press("ctrl+z")
  settle()
  expect tab.value(travel_time) == "0" and headline(tab) == "The clock was 30.0 s ahead."
  tab.type(travel_time, "7")
  tab.press("ctrl+z")
  expect tab.value(travel_time) == "0" and both_lists(tab) == pasted
}

test "Ctrl+Shift+Z in a setting redoes, and leaves the typing to be entered" {
  tab = open_twelve()
  pin_lines(tab, 3, 3)
  tab.click("Undo")
  tab.type(travel_time, "7")
  tab.press("ctrl+shift+z")
  settle()
  expect rulings_shown(tab).size == 1 and tab.value(travel_time) == "7"
  expect headline(tab) == "The clock was 30.0 s ahead."
  tab.press("enter")
  settle()
  expect headline(tab) == "The clock was 23.0 s ahead."
}

test "in any setting or floor, Ctrl+Z drops typing that isn't in force, and only then undoes" {
  set_time_limit(120s)
  tab = open_twelve()
  before_pin = work_in(tab)
  pin_lines(tab, 3, 3)
  pinned = work_in(tab)
  for field in settings_and_floors {
    in_force = tab.value(field)
    for typing in ["7", "abc", "", "{in_force}.", "0{in_force}"] {
      tab.type(field, typing)
      tab.press("ctrl+z")
      expect work_in(tab) == pinned

      // Nothing is left to come into force, or to be refused, as the cursor goes.
      tab.focus("Search")
      expect work_in(tab) == pinned and tab.count(css(".toast, input:invalid")) == 0
    }

    tab.press_in(field, "ctrl+z")
    expect work_in(tab) == before_pin
    tab.press("ctrl+shift+z")

    // What's in force is no longer typing, however it was written.
    for typing in ["{in_force} ", copy in_force, copy in_force] {
      set(tab, field, typing)
      tab.press("ctrl+z")
      expect work_in(tab)[0] == before_pin[0]
      tab.press("ctrl+shift+z")
    }
  }
}

test "what Ctrl+Z has taken out of a setting or floor can be entered again" {
  tab = open_twelve()
  for field in [travel_time, "Floor for the station"] {
    before = work_in(tab)
    set(tab, field, "5")
    entered = work_in(tab)
    tab.press("ctrl+z")
    tab.type(field, "5")
    tab.press("ctrl+z")
    expect work_in(tab) == before
    set(tab, field, "5")
    expect work_in(tab) == entered
  }
}
