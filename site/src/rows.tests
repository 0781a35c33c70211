import test_tabs { css }
import ./catalog { Catalog, read_station }
import ./helpers/exports { export_rows }
import ./helpers/lists { Dialect, morning, stamp_at }
import ./helpers/page { open_saved }
import ./helpers/projects { twelve_written_as }
import ./stamps { Stamp }
import ./tremors { Problem, Tremor }

test "a number after a lone comma is a strength, as in a CSV" {
  expect read_station("2025-11-03 04:05:06,25").tremors
    == [Tremor { stamp: 1_762_142_706_000, strength: 25.0, line: 1 }]
}

test "what a comma means goes by the rest of its line" {
  (line, time, strength) = each(
    (`2025-11-03,"04:06:18,995",,5`, "04:06:18.995", 5.0),
    (`"1762142778,995" 1,5`, "04:06:18.995", 1.5),
    ("1762142778,995;2", "04:06:18.995", 2.0),
    ("1762142778,995", "04:06:18.000", 995.0),
    ("3.11.2025,04:06:18,995", "04:06:18.000", 995.0),
    ("2025-11-03 04:06:18.995\t1,500", "04:06:18.995", 1.5),
  )
  expect read_station(line)
    == Catalog { tremors: [Tremor { stamp: stamp_at(time), strength, line: 1 }] }
}

test "a row with an empty cell keeps its other cell in its own column" {
  expect read_station(each("2026-11-03 04:05:06,25\t", "3.11.2026 04:05:06,25"))
    == Catalog { tremors: [Tremor { stamp: morning, strength: none, line: 1 }] }
}

test "a strength with no time is named, and isn't taken for Unix seconds" {
  expect read_station(each(",1.5", "\t1,5", ";1,5", "\"\",\"1.5\""))
    == Catalog { problems: [Problem { line: 1, fault: :no_time }] }
}

test "a row is read as it was written, whichever cells are empty" (stamp: Stamp?, tenths: i16?) {
  dialect = each(Dialect.all)
  time = each(
    stamp.map(ms => stamps.plain(ms)),
    stamp.map(ms => stamps.iso(ms)),
    stamp.map(ms => (F64(ms) / 1000.0).to_fixed(3)),
  )
  strength = tenths.map(it => F64(it) / 10.0)
  cells = [time else "", strength.map(it => it.to_fixed(1)) else ""]
  expect read_station(dialect.row(cells)) == match stamp {
    some(ms) => Catalog { tremors: [Tremor { stamp: ms, strength, line: 1 }] }
    none if strength is none => Catalog {}
    none => Catalog { problems: [Problem { line: 1, fault: :no_time }] }
  }
}

// How a time may be spread over a row's first cells.
type Layout = plain | iso | two_cells | icelandic | seconds

fn Layout.cells(self, stamp: Stamp) -> List<Text> {
  written = stamps.plain(stamp).replace(".", ",")
  (date, time) = (written[..10], written[11..])
  match self {
    :plain => ["{written}"]
    :iso => ["{date}T{time}Z"]
    :two_cells => ["{date}", "{time}"]
    :icelandic => [date.split('-').list().reversed().join("."), "{time}"]
    :seconds => [(F64(stamp) / 1000.0).to_fixed(3).replace(".", ",")]
  }
}

test "a quoted time is read as it was written, whichever cell it's in and whatever follows" (
  stamp: Stamp,
  layout: Layout,
  tenths: i16?,
  has_offset: Bool,
  has_decimal_comma: Bool,
  is_all_quoted: Bool,
  empty_cells: u8,
) {
  separator = each(",", ", ", ";", "\t", " ")
  strength = tenths.map(it => F64(it) / 10.0)
  can_have_offset = layout is not :iso | :seconds
  var cells = if has_offset and can_have_offset {
    layout.cells(Stamp.of(stamp + stamps.hour) else return) + ["+0100"]
  } else {
    layout.cells(stamp)
  }

  if strength is some(number) {
    cells.push(number.to_fixed(1).replace(".", if has_decimal_comma { "," } else { "." }))
  }

  cells.grow_by(empty_cells % 3, "")
  row = cells.map(it => if is_all_quoted or it.has(',') { "\"{it}\"" } else { copy it })
  expect read_station(row.join(separator))
    == Catalog { tremors: [Tremor { stamp, strength, line: 1 }] }
}

test "a quoted comma isn't guessed at unless it's in the time, and more cells aren't joined" {
  line =
    each(`2026-11-03 04:05:06.25,"1,500"`, `1793678706,"1,500"`, `2026-11-03,"04:05:06,25",2,10`)
  expect read_station(line) == Catalog { problems: [Problem { line: 1, fault: :too_many_fields }] }
}

test "two cells after a quoted time aren't joined into a strength" {
  line = each(`2025-11-03,"04:06:18,995","1","5"`, `"2025-11-03 04:06:18.995",1,5`)
  expect read_station(line) == Catalog { problems: [Problem { line: 1, fault: :too_many_fields }] }
}

test "a quoted time keeps the fraction after its comma" with test_tabs {
  (form, strength) = each(
    (`"2025-11-03 TIME"`, ""),
    (`2025-11-03,"TIME"`, ""),
    (`2025-11-03,"TIME",`, ""),
    (`"3.11.2025","TIME"`, ""),
    (`"SECONDS"`, ""),
    (`2025-11-03,"TIME",1.5`, "1.5"),
  )
  tab = open_saved(project: twelve_written_as(form))
  expect tab.count(css(".problems")) == 0
  eighth = export_rows(tab)[7]
  expect eighth.cells(["recorded_time", "corrected_time"])
    == ["2025-11-03T04:06:18.995Z", "2025-11-03T04:05:48.995Z"]
  expect eighth.cell("strength") == strength
}
