// Makes up tremors, and writes them as a list to paste.
import ../catalog { Catalog }
import ../stamps { second }

// One line of a list. The strength is as it's written, and is empty if there's none.
pub data Heard { stamp: Int, strength: Text = "" }

pub fn list_of(tremors: [Heard]) -> Text {
  tremors.map(it => "{stamps.plain(it.stamp)} {it.strength}").join("\n")
}

// Returns the stamp of a time of day on 2025-11-03.
pub fn stamp_at(time: Str) -> Int {
  stamps.read_date_time("2025-11-03", time) else panic("{time} isn't a time")
}

// `times` are times of day on 2025-11-03, with white space between them.
pub fn at_times(times: Str, strength: Str = "") -> List<Heard> {
  times.words().list().map(time => Heard { stamp: stamp_at(time), strength })
}

pub fn at_ms_past_midnight(times: [Int]) -> List<Heard> {
  midnight = stamp_at("00:00:00")
  times.map(ms => Heard { stamp: midnight + ms })
}

pub fn at_unix_seconds(seconds: [Int]) -> List<Heard> {
  seconds.map(it => Heard { stamp: it * second })
}

pub fn later_by(ms: Int, tremors: [Heard]) -> List<Heard> {
  tremors.map(it => Heard { ..it, stamp: it.stamp + ms })
}

pub fn in_order(tremors: [Heard]) -> List<Heard> { tremors.sorted_by(it => it.stamp) }

// 2026-11-03 04:05:06.250 UTC.
pub const morning = 1_793_678_706_250

pub fn stamps_of(catalog: Catalog) -> List<Int> { catalog.tremors.map(tremor => Int(tremor.stamp)) }

// How a spreadsheet or a program may write the two cells of a row.
pub table Dialect   | separator: Str | decimal_mark: Str | quote: Str {
  commas            | ","            | "."               | ""
  quoted            | ","            | "."               | "\""
  quoted_icelandic  | ","            | ","               | "\""
  tabs              | "\t"           | "."               | ""
  icelandic_tabs    | "\t"           | ","               | ""
  semicolons        | ";"            | ","               | ""
  quoted_semicolons | ";"            | ","               | "\""
}

pub fn Dialect.row(self, cells: [Text]) -> Text {
  cells.map(it => "{@quote}{it.replace(".", @decimal_mark)}{@quote}").join(@separator)
}
