// Reads an export as its reader would, by the headings of its columns.
import csv
import test_tabs { BrowserTab }
import time

// One row. The times and lengths of time are in milliseconds, and `cell` has them as written.
pub data Exported {
  line: Int,
  recorded: Int,
  corrected: Int,
  uncertainty: Int,
  error: Int,
  partner: Int?,
  is_verified: Bool,
  note: Text,
  is_pinned: Bool,
  written: Map<Text, Text>,
}

pub fn Exported.cell(self, heading: Str) -> Text {
  @written.get(heading) else panic("there's no column {heading}")
}

pub fn Exported.cells(self, headings: [Str]) -> List<Text> { headings.map(it => @cell(it)) }

// The whole row, as the file has it.
pub fn Exported.as_written(self) -> Text { @written.values().join(",") }

// As in "unverified: too few pairs", or "verified: ".
pub fn Exported.status_and_note(self) -> Text { @cells(["status", "note"]).join(": ") }

pub fn rows_in(file: Str) -> List<Exported> {
  rows = csv.rows(file, ',')
  headings = rows[0]
  rows[1..].map(cells => {
    expect cells.size == headings.size
    read_row(Map.of(List.filled_by(cells.size, at => at), at => (headings[at], cells[at])))
  })
}

fn read_row(written: Map<Text, Text>) -> Exported {
  Exported {
    line: written["line"].to_int() else panic("no line"),
    recorded: time.parse(written["recorded_time"])?.ms() else panic("no recorded time"),
    corrected: time.parse(written["corrected_time"])?.ms() else panic("no corrected time"),
    uncertainty: in_ms(written["uncertainty_s"]),
    error: in_ms(written["clock_error_s"]),
    partner: time.parse(written["partner_time"])?.ms(),
    is_verified: written["status"] == "verified",
    note: written["note"],
    is_pinned: written["pinned"] == "yes",
    written,
  }
}

fn in_ms(seconds: Str) -> Int {
  seconds.replace(".", "").to_int() else panic("{seconds} isn't a number of seconds")
}

// Presses Export CSV, and returns the file.
pub fn export_file(tab: BrowserTab) -> Text {
  earlier = tab.downloads().size
  tab.click("Export CSV")
  tab.downloads().get(earlier)?.text() else panic("nothing was exported")
}

pub fn export_rows(tab: BrowserTab) -> List<Exported> { rows_in(export_file(tab)) }

// Exports, and returns each unverified row as in "8: next to a jump".
pub fn unverified_lines(tab: BrowserTab) -> List<Text> {
  export_rows(tab).filter(row => not row.is_verified).map(row => "{row.line}: {row.note}")
}
