import test_tabs { css }
import ./helpers/page { figures, open_lists, open_saved, settle }
import ./helpers/projects { station_list, twelve_project }

with test_tabs

test "a list can come from a file" {
  tab = open_lists(station: "")
  tab.add_file("askja.txt", "text/plain", station_list().bytes)
  tab.add_file("photo.jpg", "image/jpeg", [0xff, 0xd8, 0xff])
  tab.drop_files(css(".list-field.station"), ["askja.txt"])
  tab.drop_files(css(".list-field.neighbor"), ["photo.jpg"])
  settle()
  expect tab.is_visible("That file couldn't be read as UTF-8 text.")
  expect figures(tab)[0] == "15 of 16"
}

test "a file of over 8,000,000 bytes is refused, and both lists stay" {
  set_time_limit(120s)
  twelve = twelve_project()
  tab = open_saved(project: twelve)
  tab.add_file("huge.txt", "text/plain", "1".repeat(8_000_001).bytes)
  tab.type("Open a file for the station", "huge.txt")
  settle()
  expect tab.is_visible("That file is too large to be a list of tremors.")
  expect tab.value("Station to correct") == twelve.station_text
  expect tab.value("Trusted neighbor") == twelve.neighbor_text
}
