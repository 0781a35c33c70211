// Reads a station's list of tremors from the text that someone pasted.
import ./stamps { Stamp }

pub const most_tremors = 20_000

// `line` counts from 1. A strength may be on any scale, since only its rank in the list is used.
pub data Tremor { stamp: Stamp, strength: F64?, line: Int }

pub table Fault   | advice: Str {
  no_time         | "needs a time such as 2026-11-03 04:05:06.25"
  no_strength     | "has a strength that isn't a number"
  unclear_offset  | "may have an offset or a strength, so write it like +10:00 or 1000.0"
  too_many_fields | "has more than a time and a strength"
  too_many_lines  | "is past the limit of 20,000 tremors"
}

// A line that was left out.
pub data Problem { line: Int, fault: Fault }

// How the lines were put in the order that the station recorded them. A `jumbled` list is left as
// it's listed, though it seems to be in no order.
pub type Arrangement = as_listed | jumbled | reversed | sorted

pub data Catalog {
  tremors: List<Tremor> = [],
  problems: List<Problem> = [],
  arrangement: Arrangement = :as_listed,
}

// The neighbor's clock is trusted, so its times give its order.
pub fn read_neighbor(text: Str) -> Catalog {
  claim is_permutation(result.tremors, read_lines(text).tremors)
  claim every at in 1..result.tremors.size {
    result.tremors[at - 1].stamp <= result.tremors[at].stamp
  }

  var catalog = read_lines(text)
  if count_steps(catalog.tremors).back > 0 { catalog.arrangement = :sorted }
  catalog.tremors.sort_by(tremor => tremor.stamp)
  catalog
}

// The station's clock may have jumped back, so the order of its lines is the order of its tremors.
// A list that plainly runs from the newest is turned round. One that's in no order looks just like
// a clock that's reset again and again, so only the technician can say that it may be sorted.
pub fn read_station(text: Str, may_sort: Bool = false) -> Catalog {
  spec listed = read_lines(text).tremors
  spec back = steps_back(listed)
  spec forward = steps_forward(listed)
  claim is_permutation(result.tremors, listed)
  claim is_arranged_as_it_says(result)

  // It's in no order if over five of its steps go each way, and so do over a fifth of them.
  spec is_jumbled =
    back > 5 and forward > 5 and 5 * back > listed.size and 5 * forward > listed.size
  claim (result.arrangement == :sorted) == (is_jumbled and may_sort)
  claim (result.arrangement == :jumbled) == (is_jumbled and not may_sort)
  claim (result.arrangement == :reversed) == (not is_jumbled and back > 2 * forward + 1)

  // A clock that mostly runs forward keeps its order, however often and however far it's reset.
  claim if back <= forward and not (is_jumbled and may_sort) {
    is_in_order_of_lines(result.tremors)
  }

  var catalog = read_lines(text)
  steps = count_steps(catalog.tremors)
  if min(steps.back, steps.forward) > max(5, catalog.tremors.size / 5) {
    if may_sort { catalog.tremors.sort_by(tremor => tremor.stamp) }
    catalog.arrangement = if may_sort { :sorted } else { :jumbled }
  } else if steps.back > 2 * steps.forward + 1 {
    catalog.tremors.reverse()
    catalog.arrangement = :reversed
  }

  catalog
}

// The page tells the technician how the lines were arranged, so that has to be so.
pub spec fn is_arranged_as_it_says(catalog: Catalog) -> Bool {
  tremors = catalog.tremors
  match catalog.arrangement {
    :as_listed | :jumbled => is_in_order_of_lines(tremors)
    :reversed => is_from_last_line(tremors)
    :sorted => every at in 1..tremors.size { tremors[at - 1].stamp <= tremors[at].stamp }
  }
}

pub spec fn is_in_order_of_lines(tremors: [Tremor]) -> Bool {
  every later in 0..tremors.size {
    every earlier in 0..later { tremors[earlier].line < tremors[later].line }
  }
}

pub spec fn is_from_last_line(tremors: [Tremor]) -> Bool {
  every later in 0..tremors.size {
    every earlier in 0..later { tremors[earlier].line > tremors[later].line }
  }
}

spec fn steps_back(tremors: [Tremor]) -> Int {
  range_list(1, tremors.size).count(at => tremors[at].stamp < tremors[at - 1].stamp)
}

spec fn steps_forward(tremors: [Tremor]) -> Int {
  range_list(1, tremors.size).count(at => tremors[at].stamp > tremors[at - 1].stamp)
}

data Steps { forward: Int = 0, back: Int = 0 }

fn count_steps(tremors: [Tremor]) -> Steps {
  claim result.back == steps_back(tremors) and result.forward == steps_forward(tremors)

  var steps = Steps {}
  for at in 1..tremors.size {
    if tremors[at].stamp > tremors[at - 1].stamp { steps.forward += 1 }
    if tremors[at].stamp < tremors[at - 1].stamp { steps.back += 1 }
  }

  steps
}

fn read_lines(text: Str) -> Catalog {
  claim is_in_order_of_lines(result.tremors) and result.arrangement == :as_listed
  claim result.tremors.size <= most_tremors

  var catalog = Catalog {}
  for at, whole_line in text.replace("\r\n", "\n").replace("\r", "\n").lines() {
    (line, _comment) = whole_line.cut('#')
    row = split_row(line)
    fields = row.fields
    is_first = catalog.tremors.is_empty() and catalog.problems.is_empty()
    if fields.is_empty() or (is_first and is_heading(fields)) { continue }
    if catalog.tremors.size == most_tremors {
      catalog.problems.push(Problem { line: at + 1, fault: :too_many_lines })
      continue
    }

    tremor = read_tremor(row, at + 1) catch fault {
      catalog.problems.push(Problem { line: at + 1, fault })
      continue
    }

    catalog.tremors.push(tremor)
  }

  catalog
}

// Empty cells aren't among the fields.
data Row { fields: List<Text>, is_first_cell_empty: Bool }

fn split_row(line: Str) -> Row {
  bare = unquoted(line.replace("\u{feff}", "").replace("\u{a0}", " ").replace("−", "-"))
  Row {
    fields: fields_in(bare.replace(",", if has_decimal_commas(bare) { "." } else { " " })),
    is_first_cell_empty: bare.replace(" ", "").bytes is [',' | ';' | '\t', ..],
  }
}

fn fields_in(text: Str) -> List<Text> {
  text.replace(";", " ").words().list().map(word => "{word}")
}

// A comma inside a quoted time is a decimal mark, and then so is any other that's inside quotes.
fn unquoted(line: Str) -> Text {
  // Every other part is inside quotes.
  parts = line.split('"').list()
  end = end_of_time_with_comma(parts) else return parts.join("")
  pointed = List.filled_by(parts.size, at => if at % 2 == 1 {
    parts[at].replace(",", ".")
  } else {
    "{parts[at]}"
  })

  (time, rest) = (pointed[..end].join(""), pointed[end..].join(""))
  cells = rest.strip_prefix(",") else return time + rest

  // The comma after the time ends its cell, even where others are decimal marks. One in a strength
  // needs no quotes if the row is just those two cells.
  are_others_decimal =
    has_decimal_commas(time + rest) or (parts is ["", _, _] and is_strength(cells))
  if are_others_decimal { "{time};{cells}" } else { time + rest }
}

// The first comma inside quotes is in the time if, as a point, it leaves a time and nothing else up
// to the closing quote. Otherwise it's in a strength, or the whole row is quoted.
fn end_of_time_with_comma(parts: [Str]) -> Size? {
  for at in 1..parts.size by 2 {
    if not parts[at].has(',') { continue }
    fields = fields_in(parts[..at].join("").replace(",", " ") + parts[at].replace(",", "."))
    (_, used) = try read_stamp(fields)
    return if used == fields.size { at + 1 } else { none }
  }

  none
}

fn is_strength(cell: Str) -> Bool {
  whole = cell.cut(',').0.trim()
  whole != "" and not is_offset(whole) and read_number(cell.trim().replace(",", ".")) is not none
}

// Where tabs or semicolons part the fields, a comma is a decimal mark. In a row that ends with its
// fraction of a second, the only sign may be the tab before an empty cell, or an Icelandic date.
fn has_decimal_commas(line: Str) -> Bool {
  if line.has(';') or line.trim().has('\t') { return true }
  (time, some(fraction)) = line.replace("Z", "").trim().cut(',') else return false
  (date, clock) = time.cut(' ')
  if (clock else date).has('.') or fraction.parse_digits(10) is none { return false }
  line.has('\t') or date.has('.')
}

// A heading is skipped without a word, so a line that has any time or number in it isn't one.
fn is_heading(fields: [Text]) -> Bool {
  not fields[0].bytes.any(byte => byte.is_digit())
    and not fields.any(field => field[0].is_digit() or read_number(field) is not none)
}

fn read_tremor(row: Row, line: Int) -> Tremor {
  fields = row.fields

  // A number in the second column is a strength, though alone it would pass for Unix seconds.
  if row.is_first_cell_empty and read_number(fields[0]) is not none { fail Fault.no_time }
  (stamp, fields_used) = read_stamp(fields) else fail Fault.no_time
  match fields[fields_used..] {
    [] => Tremor { stamp, strength: none, line }
    [number, ..] if could_be_offset(number) and read_number(fields[0]) is none =>
      fail Fault.unclear_offset
    [strength] => Tremor {
      stamp,
      strength: read_number(strength) else fail Fault.no_strength,
      line,
    }
    else => fail Fault.too_many_fields
  }
}

// Returns the time that the fields begin with, and how many of them it takes up.
fn read_stamp(fields: [Text]) -> (Stamp, Size)? {
  if fields is [first, second, ..] and are_bare_date_and_time(first, second) { return none }
  if read_number(fields[0]) is some(seconds) { return (try stamps.from_seconds(seconds), 1) }
  (date, joined_time) = fields[0].cut('T')
  time_of_day = joined_time else try fields.get(1)
  used: Size = if joined_time is none { 2 } else { 1 }
  if fields.get(used) is some(offset) and is_offset(offset) {
    return (try stamps.read_date_time(date, "{time_of_day}{offset}"), used + 1)
  }

  (try stamps.read_date_time(date, time_of_day), used)
}

// 20251103 040618.995 would pass for Unix seconds in 1970, and a strength.
fn are_bare_date_and_time(date: Str, time: Str) -> Bool {
  (whole, fraction) = time.cut('.')
  date.size == 8
    and whole.size == 6
    and [date, whole, fraction else ""].all(part => part.bytes.all(byte => byte.is_digit()))
}

// Nobody writes a strength as +0100 or -05:00.
fn is_offset(field: Str) -> Bool {
  field.bytes is ['+' | '-', '0', '0'..='9', '0'..='9', '0'..='9'] | ['+' | '-', _, _, ':', _, _]
}

// But -1200 or +05 could be either, and a wrong guess would put the time hours out.
fn could_be_offset(field: Str) -> Bool {
  match field.bytes {
    ['+' | '-', '0', '0'..='9'] => true
    ['+' | '-', '1', '0'..='4', _, _] => field[3..] is "00" | "15" | "30" | "45"
    else => false
  }
}

pub fn read_number(field: Str) -> F64? {
  number = try field.to_float()
  if number.is_finite() { number } else { none }
}
