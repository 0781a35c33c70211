import test_tabs { css }
import ./helpers/lists { list_of, stamps_of }
import ./helpers/page { figures, headline, open_lists, settle }
import ./helpers/projects { station_list, the_twelve, twelve_project }

test "the station's order survives a jump back, but the neighbor's list is sorted" {
  expect stamps_of(read_station("5\n6\n2\n3")) == [5000, 6000, 2000, 3000]
  expect stamps_of(read_station("5\n2")) == [5000, 2000]
  expect stamps_of(read_neighbor("5\n6\n2\n3")) == [2000, 3000, 5000, 6000]
  expect read_neighbor("5\n2").arrangement == :sorted
}

test "a list that runs from the newest is turned round, and one in no order may be sorted" {
  newest_first = read_station("9\n8\n7\n10\n6\n5")
  expect newest_first.arrangement == :reversed
  expect stamps_of(newest_first) == [5000, 6000, 10_000, 7000, 8000, 9000]

  shuffled = read_station(List.filled_by(20, at => "{at * 7 % 20}").join("\n"), may_sort: true)
  expect shuffled.arrangement == :sorted
  expect stamps_of(shuffled) == List.filled_by(20, at => at * 1000)
}

// A list whose clock starts again from 0 this many times, at even intervals.
fn with_resets(size: Size, resets: Size) -> Text {
  List.filled_by(size, at => "{at * (resets + 1) % size}").join("\n")
}

test "a clock may be reset five times, or at a fifth of its tremors, before it seems jumbled" {
  (size, most_resets) = each((20, 5), (320, 64), (5000, 1000))
  kept = read_station(with_resets(size, most_resets), may_sort: true)
  expect kept.arrangement == :as_listed
  expect kept.tremors.map(tremor => tremor.line) == List.filled_by(size, at => at + 1)
  expect read_station(with_resets(size, most_resets + 1)).arrangement == :jumbled
  expect read_station(with_resets(size, most_resets + 1), may_sort: true).arrangement == :sorted
}

test "a list that seems to be in no order is sorted only while the technician says so"
    with test_tabs {
  sort = "It's in no order, so sort it by time"
  tab = open_lists()
  expect not tab.is_visible(sort)
  lines = station_list().lines()
  tab.type("Station to correct", List.filled_by(16, at => "{lines[at * 7 % 16]}").join("\n"))
  settle()
  expect tab.has_text(css(".station .report"), "It seems to be in no order")
  expect headline(tab) == "No shared rhythm was found."
  tab.click(sort)
  tab.reload()
  settle()
  expect tab.has_text(css(".station .report"), "so it's sorted by time")
  expect figures(tab)[..2] == ["15 of 16", "14 of 16"]
  tab.click(sort)
  settle()
  expect headline(tab) == "No shared rhythm was found."
}

test "a list that runs from the newest is turned round, and the page says so" with test_tabs {
  tab = open_lists(station: station_list().lines().reversed().join("\n"))
  expect tab.has_text(
    css(".station .report"),
    "It ran from the newest, so it's read from the bottom.",
  )
  expect figures(tab)[..2] == ["15 of 16", "14 of 16"]
}

test "the neighbor's list is sorted without asking, and may be pasted first" with test_tabs {
  tab = open_lists(station: "", neighbor: list_of(the_twelve().reversed()))
  expect headline(tab) == "Now paste the station's list."
  expect tab.texts(css(".neighbor .report"))
    == ["12 tremors, 3 Nov 2025 – 3 Nov 2025. It wasn't in order, so it's sorted by time."]
  expect tab.count(css(".inputs [type=checkbox]")) == 0
  tab.paste("Station to correct", twelve_project().station_text)
  settle()
  expect figures(tab)[..2] == ["12 of 12", "12 of 12"]
  expect headline(tab) == "The clock was 30.0 s ahead."
}
