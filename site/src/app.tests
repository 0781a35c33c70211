import test_tabs { css, open_tab }
import ./helpers/page { figures, headline, open_example, open_lists, open_saved, settle }
import ./helpers/projects { neighbor_list, station_list, twelve_project }

with test_tabs

test "the page opens on a worked example, and offers others" {
  tab = open_example()
  expect headline(tab) == "The clock drifted, changed pace once and jumped 3 times."
  tab.click("Examples")
  tab.click("Reset to 1970")
  settle()
  expect headline(tab) == "The clock drifted and jumped once."
}

test "the page asks for each list in turn, and then sums up the match" {
  tab = open_lists(station: "", neighbor: "")
  expect headline(tab) == "Paste two lists of tremors."
  tab.type("Station to correct", station_list())
  settle()
  expect headline(tab) == "Now paste the neighbor's list."
  tab.type("Trusted neighbor", neighbor_list())
  settle()
  expect headline(tab) == "The clock jumped once."

  expect figures(tab)[..3] == ["15 of 16", "14 of 16", "+10 min 30 s"]
  expect tab.texts(css(".report")) == ["16 tremors, 3 Nov 2025 – 3 Nov 2025"; 2]
}

test "lists with nothing in common get advice, and no figures" {
  tab = open_lists(station: "1\n500\n2000")
  expect headline(tab) == "No shared rhythm was found." and figures(tab) == []
}

test "a list can come from a file" {
  tab = open_lists(station: "")
  tab.add_file("askja.txt", "text/plain", station_list().bytes)
  tab.add_file("photo.jpg", "image/jpeg", [0xff, 0xd8, 0xff])
  tab.drop_files(css(".list-field.station"), ["askja.txt"])
  tab.drop_files(css(".list-field.neighbor"), ["photo.jpg"])
  settle()
  expect tab.is_visible("That file couldn't be read as UTF-8 text.")
  expect figures(tab)[0] == "15 of 16"
}

test "a file of over 8,000,000 bytes is refused, and both lists stay" {
  set_time_limit(120s)
  twelve = twelve_project()
  tab = open_saved(project: twelve)
  tab.add_file("huge.txt", "text/plain", "1".repeat(8_000_001).bytes)
  tab.type("Open a file for the station", "huge.txt")
  settle()
  expect tab.is_visible("That file is too large to be a list of tremors.")
  expect tab.value("Station to correct") == twelve.station_text
  expect tab.value("Trusted neighbor") == twelve.neighbor_text
}

test "lists outlast a reload, and Undo brings back ones that were replaced" {
  tab = open_lists()
  tab.reload()
  expect tab.is_disabled("Undo")
  tab.click("New lists")
  tab.click("Cancel")
  expect tab.value("Station to correct") == station_list()
  tab.click("New lists")
  tab.click("Replace")
  expect tab.value("Station to correct") == "" and tab.is_focused("Station to correct")
  tab.click("Undo")
  settle()
  expect headline(tab) == "The clock jumped once."
  tab.click("Redo")
  expect tab.value("Trusted neighbor") == ""
}

test "a run of typing is one step, and another tab's edit ends the history" {
  tab = open_lists()
  tab.type("Station to correct", "1")
  tab.type("Station to correct", "12")
  tab.click("Undo")
  expect tab.value("Station to correct") == station_list()

  other = open_tab("/")
  other.type("Trusted neighbor", "5")
  settle()
  expect tab.value("Trusted neighbor") == "5"
    and tab.is_disabled("Undo")
    and tab.is_disabled("Redo")
}

test "the page still works when nothing can be saved" {
  tab = open_lists(station: "")
  tab.set_storage_full(true)
  tab.type("Station to correct", station_list())
  settle()
  expect headline(tab) == "The clock jumped once."
}

test "clicking and typing at random never breaks the page" {
  set_time_limit(120s)
  tab = open_saved()
  expect headline(tab) == "The clock jumped once."
  simulate(only: [], () => tab.run_random_steps(40))
}

test "the page fits a phone" {
  tab = open_example()
  tab.resize(360, 740)
  tab.click("Later at the station")
  expect not tab.overflows_horizontally(css("html"))
}
