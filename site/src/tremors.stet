// Reads the tremors from the text that someone pasted, one on each line.
import ./notation { could_be_offset, read_number, read_stamp }
import ./rows { Row }
import ./stamps { Stamp }

pub const most_tremors = 20_000

// `line` counts from 1. A strength may be on any scale, since only its rank in the list is used.
pub data Tremor { stamp: Stamp, strength: F64?, line: Int }

pub table Fault   | advice: Str {
  no_time         | "needs a time such as 2026-11-03 04:05:06.25"
  no_strength     | "has a strength that isn't a number"
  unclear_offset  | "may have an offset or a strength, so write it like +10:00 or 1000.0"
  too_many_fields | "has more than a time and a strength"
  too_many_lines  | "is past the limit of 20,000 tremors"
}

// A line that was left out.
pub data Problem { line: Int, fault: Fault }

// Each line that's meant as a tremor is in one list or the other.
pub data Listed { tremors: List<Tremor> = [], problems: List<Problem> = [] }

pub fn read_lines(text: Str) -> Listed {
  claim is_in_order_of_lines(result.tremors)
  claim result.tremors.size <= most_tremors

  var listed = Listed {}
  for at, whole_line in text.replace("\r\n", "\n").replace("\r", "\n").lines() {
    (line, _comment) = whole_line.cut('#')
    row = rows.split(line)
    fields = row.fields
    is_first = listed.tremors.is_empty() and listed.problems.is_empty()
    if fields.is_empty() or (is_first and is_heading(fields)) { continue }
    if listed.tremors.size == most_tremors {
      listed.problems.push(Problem { line: at + 1, fault: :too_many_lines })
      continue
    }

    tremor = read_tremor(row, at + 1) catch fault {
      listed.problems.push(Problem { line: at + 1, fault })
      continue
    }

    listed.tremors.push(tremor)
  }

  listed
}

pub spec fn is_in_order_of_lines(tremors: [Tremor]) -> Bool {
  every later in 0..tremors.size {
    every earlier in 0..later { tremors[earlier].line < tremors[later].line }
  }
}

// A heading is skipped without a word, so a line that has any time or number in it isn't one.
fn is_heading(fields: [Text]) -> Bool {
  not fields[0].bytes.any(byte => byte.is_digit())
    and not fields.any(field => field[0].is_digit() or read_number(field) is not none)
}

fn read_tremor(row: Row, line: Int) -> Tremor {
  fields = row.fields

  // A number in the second column is a strength, though alone it would pass for Unix seconds.
  if row.is_first_cell_empty and read_number(fields[0]) is not none { fail Fault.no_time }
  (stamp, fields_used) = read_stamp(fields) else fail Fault.no_time
  match fields[fields_used..] {
    [] => Tremor { stamp, strength: none, line }
    [number, ..] if could_be_offset(number) and read_number(fields[0]) is none =>
      fail Fault.unclear_offset
    [strength] => Tremor {
      stamp,
      strength: read_number(strength) else fail Fault.no_strength,
      line,
    }
    else => fail Fault.too_many_fields
  }
}
