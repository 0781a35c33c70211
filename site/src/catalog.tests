import ./helpers/lists { stamp_at }

// 2026-11-03 04:05:06.250 UTC.
const morning = 1_793_678_706_250

fn stamps_of(catalog: Catalog) -> List<Int> { catalog.tremors.map(tremor => Int(tremor.stamp)) }

test "a tremor can be written in each of the usual ways" {
  line = each(
    "2026-11-03T04:05:06.250Z,1.5",
    "2026-11-03 04:05:06.25   1.5",
    "2026/11/03 04:05:06.25, 1.5 # felt at the hut",
    "3.11.2026 04:05:06,25;1,5",
    "2026-11-03\t04:05:06,250\t1,5",
    "\u{feff}\"2026-11-03T05:05:06.25+01:00\",\"1.5\"",
    "1793678706.25 1.5",
    "\t2026-11-03 04:05:06.25 1.5",
    "2026-11-03T04:05:06.25Z,1.5\t# felt at the hut",
    "3.11.2026,04:05:06.25,1.5",
    `"2026-11-03 04:05:06,25",1,5`,
    `"3.11.2026";"04:05:06,25",1.5`,
    `"1793678706,25",,1.5`,
    `"2026-11-03 04:05:06.25,1.5"`,
  )
  expect read_station(line)
    == Catalog { tremors: [Tremor { stamp: morning, strength: 1.5, line: 1 }] }
}

test "a heading, comments and blank lines are skipped, and a strength may be missing" {
  catalog = read_station("# Askja\r\ntime,ML\r\n\r\n10,-0.5\r20")
  expect catalog.problems.is_empty()
  expect catalog.tremors == [
    Tremor { stamp: 10_000, strength: -0.5, line: 4 },
    Tremor { stamp: 20_000, strength: none, line: 5 },
  ]
}

test "a line that can't be read is reported, and the rest are kept" {
  lines = [
    "3/11/2026 04:05:06",
    "2026-02-30 04:05:06",
    "2026-11-03 12",
    "lost power",
    "1793678706250",
    "10 strong",
    "10 NaN",
    "2026-11-03 04:05:06,25, 1.5",
    "10 1",
  ]
  catalog = read_station(lines.join("\n"))
  expect stamps_of(catalog) == [10_000]
  expect catalog.problems.map(problem => "{problem.line} {problem.fault.name}") == [
    "1 no_time",
    "2 no_time",
    "3 no_time",
    "4 no_time",
    "5 no_time",
    "6 no_strength",
    "7 no_strength",
    "8 too_many_fields",
  ]
}

test "a tremor that can't be read isn't taken for a heading, even at the top" {
  line = each("ASK 2025-11-03 04:05:06 1.4", "Nov 3 2025 04:05:06", "NaN,1.4", "? -0.5")
  catalog = read_station("Askja, north rim\ntime (UTC+0), M0\n{line}\n{line}\n10")
  expect stamps_of(catalog) == [10_000]
  expect catalog.problems.map(problem => problem.line) == [3, 4]
}

test "an offset that stands apart from its time isn't taken for a strength" {
  (written, strength) = each(
    ("2026-11-03 05:05:06.25 +0100", none),
    ("2026-11-02T23:05:06.25 -0500", none),
    ("2026-11-03 04:05:06.25 +0000 1.5", some(1.5)),
    ("2026-11-03 14:05:06.25 +10:00, 1.5", some(1.5)),
    ("2026-11-03 04:05:06.25 -1200.0", some(-1200.0)),
    ("2026-11-03 04:05:06.25 -1201", some(-1201.0)),
    ("1793678706.25 -1200", some(-1200.0)),
    ("2026-11-03 04:05:06.25 -0.50", some(-0.5)),
  )
  expect read_neighbor(written)
    == Catalog { tremors: [Tremor { stamp: morning, strength, line: 1 }] }
}

test "a time in Hawaii or New Zealand isn't read as one in UTC" {
  line = each("2026-11-02 18:05:06.25 -1000", "2026-11-03 17:05:06.25 +1300")
  expect read_neighbor(line) == Catalog { problems: [Problem { line: 1, fault: :unclear_offset }] }
}

test "+1 after a time is a strength, and UTC is a strength that isn't a number" {
  expect read_station("2025-11-03 04:06:18.995 +1\n2025-11-03 04:06:18.995 UTC") == Catalog {
    tremors: [Tremor { stamp: stamp_at("04:06:18.995"), strength: 1.0, line: 1 }],
    problems: [Problem { line: 2, fault: :no_strength }],
  }
}

test "a time with any offset is read rightly or named, however the offset is written" {
  minutes = 15 * each(-48..=56)
  sign = if minutes < 0 { each("-", "−") } else { "+" }
  (hours, rest) = ((minutes.abs() / 60).zero_pad(2), (minutes.abs() % 60).zero_pad(2))
  digits = each("{hours}:{rest}", "{hours}{rest}", copy hours)

  // Hours alone can't give a part of an hour, and -12 is an ordinary strength in decibels.
  if digits.size == 2 and (rest != "00" or minutes.abs() >= 600) { return }
  local = stamps.plain(morning + minutes * stamps.minute)
  (strength, written) = each((none, ""), (some(1.5), " 1.5"))
  catalog = read_neighbor("{local}{each("", " ")}{sign}{digits}{written}")
  if catalog.problems.is_empty() or digits.has(':') {
    expect catalog.tremors == [Tremor { stamp: morning, strength, line: 1 }]
  }
}

test "a row with an empty cell keeps its other cell in its own column" {
  expect read_station(each("2026-11-03 04:05:06,25\t", "3.11.2026 04:05:06,25"))
    == Catalog { tremors: [Tremor { stamp: morning, strength: none, line: 1 }] }
}

test "a strength with no time is named, and isn't taken for Unix seconds" {
  expect read_station(each(",1.5", "\t1,5", ";1,5", "\"\",\"1.5\""))
    == Catalog { problems: [Problem { line: 1, fault: :no_time }] }
}

// How a spreadsheet or a program may write the two cells of a row.
table Dialect       | separator: Str | decimal_mark: Str | quote: Str {
  commas            | ","            | "."               | ""
  quoted            | ","            | "."               | "\""
  quoted_icelandic  | ","            | ","               | "\""
  tabs              | "\t"           | "."               | ""
  icelandic_tabs    | "\t"           | ","               | ""
  semicolons        | ";"            | ","               | ""
  quoted_semicolons | ";"            | ","               | "\""
}

fn Dialect.cell(self, text: Str) -> Text { "{@quote}{text.replace(".", @decimal_mark)}{@quote}" }

test "a row is read as it was written, whichever cells are empty" (stamp: Stamp?, tenths: i16?) {
  dialect = each(Dialect.all)
  time = each(
    stamp.map(ms => stamps.plain(ms)),
    stamp.map(ms => stamps.iso(ms)),
    stamp.map(ms => (F64(ms) / 1000.0).to_fixed(3)),
  )
  strength = tenths.map(it => F64(it) / 10.0)
  cells = [time else "", strength.map(it => it.to_fixed(1)) else ""]
  expect read_station(cells.map(it => dialect.cell(it)).join(dialect.separator)) == match stamp {
    some(ms) => Catalog { tremors: [Tremor { stamp: ms, strength, line: 1 }] }
    none if strength is none => Catalog {}
    none => Catalog { problems: [Problem { line: 1, fault: :no_time }] }
  }
}

// How a time may be spread over a row's first cells.
type Layout = plain | iso | two_cells | icelandic | seconds

fn Layout.cells(self, stamp: Stamp) -> List<Text> {
  written = stamps.plain(stamp).replace(".", ",")
  (date, time) = (written[..10], written[11..])
  match self {
    :plain => ["{written}"]
    :iso => ["{date}T{time}Z"]
    :two_cells => ["{date}", "{time}"]
    :icelandic => [date.split('-').list().reversed().join("."), "{time}"]
    :seconds => [(F64(stamp) / 1000.0).to_fixed(3).replace(".", ",")]
  }
}

test "a quoted time is read as it was written, whichever cell it's in and whatever follows" (
  stamp: Stamp,
  layout: Layout,
  tenths: i16?,
  has_offset: Bool,
  has_decimal_comma: Bool,
  is_all_quoted: Bool,
  empty_cells: u8,
) {
  separator = each(",", ", ", ";", "\t", " ")
  strength = tenths.map(it => F64(it) / 10.0)
  can_have_offset = layout is not :iso | :seconds
  var cells = if has_offset and can_have_offset {
    layout.cells(Stamp.of(stamp + stamps.hour) else return) + ["+0100"]
  } else {
    layout.cells(stamp)
  }

  if strength is some(number) {
    cells.push(number.to_fixed(1).replace(".", if has_decimal_comma { "," } else { "." }))
  }

  cells.grow_by(empty_cells % 3, "")
  row = cells.map(it => if is_all_quoted or it.has(',') { "\"{it}\"" } else { copy it })
  expect read_station(row.join(separator))
    == Catalog { tremors: [Tremor { stamp, strength, line: 1 }] }
}

test "a time in bare digits is named, however its row is written" (stamp: Stamp, tenths: i16?) {
  dialect = each(Dialect.all)
  digits = stamps.plain(stamp).replace("-", "").replace(":", "")
  time = digits[..each(15, 17, 19)]
  var cells: List<Text> = if each(false, true) {
    ["{time}"]
  } else {
    ["{time[..8]}", "{time[9..]}"]
  }

  if tenths is some(it) { cells.push((F64(it) / 10.0).to_fixed(1)) }
  expect read_station(cells.map(it => dialect.cell(it)).join(dialect.separator))
    == Catalog { problems: [Problem { line: 1, fault: :no_time }] }
}

type Written = tremor(Stamp) | smudge | comment | blank

test "each line is a tremor or is named, under its own number" (lines: List<Written>) {
  ending = each("\n", "\r\n", "\r")
  var text = "", tremors = List<Tremor>(), named = List<Int>()
  for at, line in lines {
    match line {
      :tremor(stamp) => {
        text.add("{stamps.plain(stamp)} 2")
        tremors.push(Tremor { stamp, strength: 2.0, line: at + 1 })
      }
      :smudge => {
        text.add("lost 3 hours")
        named.push(at + 1)
      }
      :comment => text.add("# 10 1.5")
      :blank => {}
    }

    text.add(ending)
  }

  catalog = read_station(text)
  expect catalog.tremors.sorted_by(tremor => tremor.line) == tremors
  expect catalog.problems.map(problem => problem.line) == named
}

test "the station's order survives a jump back, but the neighbor's list is sorted" {
  expect stamps_of(read_station("5\n6\n2\n3")) == [5000, 6000, 2000, 3000]
  expect stamps_of(read_station("5\n2")) == [5000, 2000]
  expect stamps_of(read_neighbor("5\n6\n2\n3")) == [2000, 3000, 5000, 6000]
  expect read_neighbor("5\n2").arrangement == :sorted
}

test "a number after a lone comma is a strength, as in a CSV" {
  expect read_station("2025-11-03 04:05:06,25").tremors
    == [Tremor { stamp: 1_762_142_706_000, strength: 25.0, line: 1 }]
}

test "a quoted comma isn't guessed at unless it's in the time, and more cells aren't joined" {
  line =
    each(`2026-11-03 04:05:06.25,"1,500"`, `1793678706,"1,500"`, `2026-11-03,"04:05:06,25",2,10`)
  expect read_station(line) == Catalog { problems: [Problem { line: 1, fault: :too_many_fields }] }
}

test "what a comma means goes by the rest of its line" {
  (line, time, strength) = each(
    (`2025-11-03,"04:06:18,995",,5`, "04:06:18.995", 5.0),
    ("1762142778,995;2", "04:06:18.995", 2.0),
    ("1762142778,995", "04:06:18.000", 995.0),
    ("3.11.2025,04:06:18,995", "04:06:18.000", 995.0),
    ("2025-11-03 04:06:18.995\t1,500", "04:06:18.995", 1.5),
  )
  expect read_station(line)
    == Catalog { tremors: [Tremor { stamp: stamp_at(time), strength, line: 1 }] }
}

test "two cells after a quoted time aren't joined into a strength" {
  line = each(`2025-11-03,"04:06:18,995","1","5"`, `"2025-11-03 04:06:18.995",1,5`)
  expect read_station(line) == Catalog { problems: [Problem { line: 1, fault: :too_many_fields }] }
}

test "other lines of two numbers are Unix seconds and a strength" {
  (seconds, strength) = each((1_762_142_778, 140_618.0), (20_251_103, 1.5), (20_251_103, 40_618.0))
  expect read_station("{seconds} {strength}")
    == Catalog { tremors: [Tremor { stamp: seconds * 1000, strength, line: 1 }] }
}

test "a list that runs from the newest is turned round, and one in no order may be sorted" {
  newest_first = read_station("9\n8\n7\n10\n6\n5")
  expect newest_first.arrangement == :reversed
  expect stamps_of(newest_first) == [5000, 6000, 10_000, 7000, 8000, 9000]

  shuffled = read_station(List.filled_by(20, at => "{at * 7 % 20}").join("\n"), may_sort: true)
  expect shuffled.arrangement == :sorted
  expect stamps_of(shuffled) == List.filled_by(20, at => at * 1000)
}

// A list whose clock starts again from 0 this many times, at even intervals.
fn with_resets(size: Size, resets: Size) -> Text {
  List.filled_by(size, at => "{at * (resets + 1) % size}").join("\n")
}

test "a clock may be reset five times, or at a fifth of its tremors, before it seems jumbled" {
  (size, most_resets) = each((20, 5), (320, 64), (5000, 1000))
  kept = read_station(with_resets(size, most_resets), may_sort: true)
  expect kept.arrangement == :as_listed
  expect kept.tremors.map(tremor => tremor.line) == List.filled_by(size, at => at + 1)
  expect read_station(with_resets(size, most_resets + 1)).arrangement == :jumbled
  expect read_station(with_resets(size, most_resets + 1), may_sort: true).arrangement == :sorted
}

test "lines past the limit are reported" {
  catalog = read_station("1\n".repeat(most_tremors + 1))
  expect catalog.tremors.size == 20_000
  expect catalog.problems == [Problem { line: 20_001, fault: :too_many_lines }]
}

test "a stamp reads back as it's written" (stamp: Stamp) {
  expect stamps_of(read_neighbor("{stamps.iso(stamp)}\n{stamps.plain(stamp)}")) == [stamp, stamp]
}

test "any text can be read" (text: Text) {
  expect read_station(text).tremors.size == read_neighbor(text).tremors.size
}
