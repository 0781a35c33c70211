import test_tabs { css }
import ./helpers/page { figures, open_lists, open_saved, pin_lines, set, settle }
import ./helpers/projects { station_list }

with test_tabs

test "the log lists each stretch and break, and a click shows one close up" {
  tab = open_lists()
  expect tab.texts(css(".chapters .deed"))
    == ["Was 30.0 s ahead", "Jumped forward 10 min", "Was 10 min 30 s ahead"]
  expect tab.texts(css(".chapters .when"))
    == ["3 Nov 00:10 – 03:42", "3 Nov 03:42 – 04:11", "3 Nov 04:11 – 09:00"]
  expect tab.texts(css(".support")) == ["7 pairs", "8 pairs"]
  set(tab, "Pairs to verify a stretch", "8")
  expect tab.texts(css(".support")) == ["Unverified 7 pairs", "8 pairs"]

  tab.click(css(".chapters li:first-child button"))
  expect tab.texts(css(".ribbon h3 small")) == ["2 Nov 23:48 – 3 Nov 04:03"]
}

test "a pin that stands alone is an unverified stretch, and every stranded pin is counted" {
  tab = open_saved()
  pin_lines(tab, 6, 7)
  expect tab.texts(css(".support"))
    == ["Unverified 5 pairs", "Unverified 1 pair", "Unverified 1 pair", "8 pairs"]
  pin_lines(tab, 16, 16)
  tab.type("Trusted neighbor", "5")
  settle()
  expect tab.has_text(css(".alert"), "2 pins are stranded")
}

test "a pin whose line is deleted is reported, and holds again when the line is back" {
  tab = open_lists()
  pin_lines(tab, 6, 7)
  pin_lines(tab, 16, 16)
  tab.click(css(".rulings li:first-child .plain"))
  expect tab.texts(css(".facts strong")) == ["2025-11-03 02:00:30.000", "2025-11-03 02:50:00.000"]

  tab.type("Station to correct", station_list().replace("1762135230 1.5\n", ""))
  settle()
  expect tab.texts(css(".rulings .deed")) == ["Stranded pin", "Pinned"]
  expect tab.has_text(css(".alert"), "1 pin is stranded")

  tab.type("Station to correct", station_list())
  settle()
  expect tab.texts(css(".rulings .deed")) == ["Pinned", "Pinned"] and tab.count(css(".alert")) == 0

  tab.click("Forget 2025-11-03 02:00:30.000 with 2025-11-03 02:50:00.000")
  settle()
  expect tab.texts(css(".rulings .when"))
    == ["2025-11-03 09:10:30.000 with 2025-11-03 09:00:00.000"]
  expect figures(tab)[1] == "14 of 16"
}
