import test_tabs { css }
import ./catalog { Catalog, read_neighbor, read_station }
import ./helpers/lists { Dialect, morning, stamp_at, stamps_of }
import ./helpers/page { open_lists }
import ./helpers/projects { twelve_written_as }
import ./tremors { Problem, Tremor }

test "a tremor can be written in each of the usual ways" {
  line = each(
    "2026-11-03T04:05:06.250Z,1.5",
    "2026-11-03 04:05:06.25   1.5",
    "2026/11/03 04:05:06.25, 1.5 # felt at the hut",
    "3.11.2026 04:05:06,25;1,5",
    "2026-11-03\t04:05:06,250\t1,5",
    "\u{feff}\"2026-11-03T05:05:06.25+01:00\",\"1.5\"",
    "1793678706.25 1.5",
    "\t2026-11-03 04:05:06.25 1.5",
    "2026-11-03T04:05:06.25Z,1.5\t# felt at the hut",
    "3.11.2026,04:05:06.25,1.5",
    `"2026-11-03 04:05:06,25",1,5`,
    `"3.11.2026";"04:05:06,25",1.5`,
    `"1793678706,25",,1.5`,
    `"2026-11-03 04:05:06.25,1.5"`,
  )
  expect read_station(line)
    == Catalog { tremors: [Tremor { stamp: morning, strength: 1.5, line: 1 }] }
}

test "a stamp reads back as it's written" (stamp: Stamp) {
  expect stamps_of(read_neighbor("{stamps.iso(stamp)}\n{stamps.plain(stamp)}")) == [stamp, stamp]
}

test "an offset that stands apart from its time isn't taken for a strength" {
  (written, strength) = each(
    ("2026-11-03 05:05:06.25 +0100", none),
    ("2026-11-02T23:05:06.25 -0500", none),
    ("2026-11-03 04:05:06.25 +0000 1.5", some(1.5)),
    ("2026-11-03 14:05:06.25 +10:00, 1.5", some(1.5)),
    ("2026-11-03 04:05:06.25 -1200.0", some(-1200.0)),
    ("2026-11-03 04:05:06.25 -1201", some(-1201.0)),
    ("1793678706.25 -1200", some(-1200.0)),
    ("2026-11-03 04:05:06.25 -0.50", some(-0.5)),
  )
  expect read_neighbor(written)
    == Catalog { tremors: [Tremor { stamp: morning, strength, line: 1 }] }
}

test "a time in Hawaii or New Zealand isn't read as one in UTC" {
  line = each("2026-11-02 18:05:06.25 -1000", "2026-11-03 17:05:06.25 +1300")
  expect read_neighbor(line) == Catalog { problems: [Problem { line: 1, fault: :unclear_offset }] }
}

test "+1 after a time is a strength, and UTC is a strength that isn't a number" {
  expect read_station("2025-11-03 04:06:18.995 +1\n2025-11-03 04:06:18.995 UTC") == Catalog {
    tremors: [Tremor { stamp: stamp_at("04:06:18.995"), strength: 1.0, line: 1 }],
    problems: [Problem { line: 2, fault: :no_strength }],
  }
}

test "a time with any offset is read rightly or named, however the offset is written" {
  minutes = 15 * each(-48..=56)
  sign = if minutes < 0 { each("-", "−") } else { "+" }
  (hours, rest) = ((minutes.abs() / 60).zero_pad(2), (minutes.abs() % 60).zero_pad(2))
  digits = each("{hours}:{rest}", "{hours}{rest}", copy hours)

  // Hours alone can't give a part of an hour, and -12 is an ordinary strength in decibels.
  if digits.size == 2 and (rest != "00" or minutes.abs() >= 600) { return }
  local = stamps.plain(morning + minutes * stamps.minute)
  (strength, written) = each((none, ""), (some(1.5), " 1.5"))
  catalog = read_neighbor("{local}{each("", " ")}{sign}{digits}{written}")
  if catalog.problems.is_empty() or digits.has(':') {
    expect catalog.tremors == [Tremor { stamp: morning, strength, line: 1 }]
  }
}

test "a time in bare digits is named, however its row is written" (stamp: Stamp, tenths: i16?) {
  dialect = each(Dialect.all)
  digits = stamps.plain(stamp).replace("-", "").replace(":", "")
  time = digits[..each(15, 17, 19)]
  var cells: List<Text> = if each(false, true) {
    ["{time}"]
  } else {
    ["{time[..8]}", "{time[9..]}"]
  }

  if tenths is some(it) { cells.push((F64(it) / 10.0).to_fixed(1)) }
  expect read_station(dialect.row(cells))
    == Catalog { problems: [Problem { line: 1, fault: :no_time }] }
}

test "other lines of two numbers are Unix seconds and a strength" {
  (seconds, strength) = each((1_762_142_778, 140_618.0), (20_251_103, 1.5), (20_251_103, 40_618.0))
  expect read_station("{seconds} {strength}")
    == Catalog { tremors: [Tremor { stamp: seconds * 1000, strength, line: 1 }] }
}

test "a date and a time in bare digits are named, and aren't taken for 1970" with test_tabs {
  has_fraction = each(true, false)
  lines = twelve_written_as("20251103 TIME").station_text.replace(":", "").lines()
  tab = open_lists(
    station: lines.map(it => if has_fraction { it.replace(",", ".") } else { it[..15] }).join("\n")
  )
  expect tab.texts(css(".problems > *"))
    == ["12 lines are left out."]
      + [1, 2, 3].map(line => "Line {line} needs a time such as 2026-11-03 04:05:06.25.")
}
