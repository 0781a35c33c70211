import test_tabs { BrowserTab, css }
import ./helpers/page {
  both_lists, open_lists, open_twelve, pin_lines, rulings_shown, set, settings_and_floors,
  station_field, travel_time, work_in,
}

with test_tabs

test "Ctrl+Z in a list takes back a pin, and leaves both lists" {
  tab = open_twelve()
  pasted = both_lists(tab)
  pin_lines(tab, 3, 3)
  tab.click(station_field)
  tab.press("ctrl+z")
  expect both_lists(tab) == pasted and rulings_shown(tab) == []
  tab.press("ctrl+shift+z")
  expect both_lists(tab) == pasted and rulings_shown(tab).size == 1
}

test "Ctrl+Z in a list goes on from where Undo left off" {
  tab = open_twelve()
  pasted = both_lists(tab)
  tab.press_in(station_field, "ctrl+a")
  tab.press("delete")
  tab.click("Undo")
  tab.click(station_field)
  tab.press("ctrl+z")
  expect both_lists(tab) == (pasted.0, "")
}

test "Ctrl+Z brings back lists that were replaced" {
  tab = open_twelve()
  pasted = both_lists(tab)
  tab.click("New lists")
  tab.click("Replace")
  tab.press("ctrl+z")
  expect both_lists(tab) == pasted
}

test "the keys undo and redo a pin, and Escape lets go of the choice" {
  tab = open_lists()
  pin_lines(tab, 3, 3)
  tab.press("ctrl+z")
  expect tab.is_visible("Pin")
  tab.press("ctrl+shift+z")
  expect tab.is_visible("Unpin")
  tab.press("escape")
  expect tab.texts(css(".tremor.neighbor .facts > *")) == ["No tremor chosen at the neighbor"]
}

// Makes a change of each kind, and returns the work as it was before the first and after each one.
fn make_changes(tab: BrowserTab) -> List<List<Text>> {
  var versions = [work_in(tab)].list()
  for deed in ["type", "pin", "set", "floor", "step", "paste"] {
    match deed {
      "type" => tab.press_in(station_field, "enter")
      "pin" => pin_lines(tab, 3, 3)
      "set" => set(tab, travel_time, "5.0")
      "floor" => set(tab, "Floor for the neighbor", "none")
      "step" => tab.type("Give times to", "1 s")
      else => tab.paste("Trusted neighbor", "\n1762200000\n")
    }

    versions.push(work_in(tab))
  }

  versions
}

test "wherever the cursor is, Ctrl+Z and Ctrl+Shift+Z go through just the versions of the work" {
  set_time_limit(120s)
  tab = open_twelve()
  versions = make_changes(tab)
  typed_in = settings_and_floors + [station_field, "Trusted neighbor", "Search"]
  expect tab.count(css("textarea, input:not([type=file], [type=checkbox])")) == typed_in.size
  for place in typed_in + ["Give times to", "Rows per page", "New lists"] {
    tab.focus(place)
    for at in reverse 0..versions.size - 1 {
      tab.press("ctrl+z")
      expect tab.stored(:local, "project") == versions[at][0]
    }

    expect work_in(tab) == versions[0]
    for _ in 1..versions.size { tab.press("ctrl+shift+z") }
    expect work_in(tab)[0] == versions[versions.size - 1][0]
  }
}

test "the browser's own undo never gets at a list, from a dialog or by another key" {
  tab = open_twelve()
  pin_lines(tab, 3, 3)
  pinned = work_in(tab)
  tab.click("New lists")
  for key in ["ctrl+z", "ctrl+z", "ctrl+shift+z"] {
    tab.press(key)
    expect work_in(tab) == pinned
  }

  tab.click("Cancel")
  tab.press_in(station_field, "ctrl+y")
  expect work_in(tab) == pinned
}
