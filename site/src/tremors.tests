import test_tabs { css }
import ./catalog { read_neighbor, read_station }
import ./helpers/lists { stamps_of }
import ./helpers/page { figures, open_lists }
import ./helpers/projects { station_list }

test "a heading, comments and blank lines are skipped, and a strength may be missing" {
  catalog = read_station("# Askja\r\ntime,ML\r\n\r\n10,-0.5\r20")
  expect catalog.problems.is_empty()
  expect catalog.tremors == [
    Tremor { stamp: 10_000, strength: -0.5, line: 4 },
    Tremor { stamp: 20_000, strength: none, line: 5 },
  ]
}

test "a line that can't be read is reported, and the rest are kept" {
  lines = [
    "3/11/2026 04:05:06",
    "2026-02-30 04:05:06",
    "2026-11-03 12",
    "lost power",
    "1793678706250",
    "10 strong",
    "10 NaN",
    "2026-11-03 04:05:06,25, 1.5",
    "10 1",
  ]
  catalog = read_station(lines.join("\n"))
  expect stamps_of(catalog) == [10_000]
  expect catalog.problems.map(problem => "{problem.line} {problem.fault.name}") == [
    "1 no_time",
    "2 no_time",
    "3 no_time",
    "4 no_time",
    "5 no_time",
    "6 no_strength",
    "7 no_strength",
    "8 too_many_fields",
  ]
}

test "a tremor that can't be read isn't taken for a heading, even at the top" {
  line = each("ASK 2025-11-03 04:05:06 1.4", "Nov 3 2025 04:05:06", "NaN,1.4", "? -0.5")
  catalog = read_station("Askja, north rim\ntime (UTC+0), M0\n{line}\n{line}\n10")
  expect stamps_of(catalog) == [10_000]
  expect catalog.problems.map(problem => problem.line) == [3, 4]
}

type Written = tremor(Stamp) | smudge | comment | blank

test "each line is a tremor or is named, under its own number" (lines: List<Written>) {
  ending = each("\n", "\r\n", "\r")
  var text = "", tremors = List<Tremor>(), named = List<Int>()
  for at, line in lines {
    match line {
      :tremor(stamp) => {
        text.add("{stamps.plain(stamp)} 2")
        tremors.push(Tremor { stamp, strength: 2.0, line: at + 1 })
      }
      :smudge => {
        text.add("lost 3 hours")
        named.push(at + 1)
      }
      :comment => text.add("# 10 1.5")
      :blank => {}
    }

    text.add(ending)
  }

  catalog = read_station(text)
  expect catalog.tremors.sorted_by(tremor => tremor.line) == tremors
  expect catalog.problems.map(problem => problem.line) == named
}

test "lines past the limit are reported" {
  catalog = read_station("1\n".repeat(most_tremors + 1))
  expect catalog.tremors.size == 20_000
  expect catalog.problems == [Problem { line: 20_001, fault: :too_many_lines }]
}

test "any text can be read" (text: Text) {
  expect read_station(text).tremors.size == read_neighbor(text).tremors.size
}

test "lines that can't be read are named" with test_tabs {
  tab = open_lists(station: "{station_list()}\nyesterday\n5 big")
  expect tab.texts(css(".problems > *")) == [
    "2 lines are left out.",
    "Line 17 needs a time such as 2026-11-03 04:05:06.25.",
    "Line 18 has a strength that isn't a number.",
  ]
  expect figures(tab)[0] == "15 of 16"
}
