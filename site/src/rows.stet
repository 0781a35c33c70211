// Cuts a line of a list into its fields.
import ./notation { is_offset, read_number, read_stamp }

// Empty cells aren't among the fields.
pub data Row { fields: List<Text>, is_first_cell_empty: Bool }

pub fn split(line: Str) -> Row {
  bare = unquoted(line.replace("\u{feff}", "").replace("\u{a0}", " ").replace("−", "-"))
  Row {
    fields: fields_in(bare.replace(",", if has_decimal_commas(bare) { "." } else { " " })),
    is_first_cell_empty: bare.replace(" ", "").bytes is [',' | ';' | '\t', ..],
  }
}

fn fields_in(text: Str) -> List<Text> {
  text.replace(";", " ").words().list().map(word => "{word}")
}

// A comma inside a quoted time is a decimal mark, and then so is any other that's inside quotes.
fn unquoted(line: Str) -> Text {
  // Every other part is inside quotes.
  parts = line.split('"').list()
  end = end_of_time_with_comma(parts) else return parts.join("")
  pointed = List.filled_by(parts.size, at => if at % 2 == 1 {
    parts[at].replace(",", ".")
  } else {
    "{parts[at]}"
  })

  (time, rest) = (pointed[..end].join(""), pointed[end..].join(""))
  cells = rest.strip_prefix(",") else return time + rest

  // The comma after the time ends its cell, even where others are decimal marks. One in a strength
  // needs no quotes if the row is just those two cells.
  are_others_decimal =
    has_decimal_commas(time + rest) or (parts is ["", _, _] and is_strength(cells))
  if are_others_decimal { "{time};{cells}" } else { time + rest }
}

// The first comma inside quotes is in the time if, as a point, it leaves a time and nothing else up
// to the closing quote. Otherwise it's in a strength, or the whole row is quoted.
fn end_of_time_with_comma(parts: [Str]) -> Size? {
  for at in 1..parts.size by 2 {
    if not parts[at].has(',') { continue }
    fields = fields_in(parts[..at].join("").replace(",", " ") + parts[at].replace(",", "."))
    (_, used) = try read_stamp(fields)
    return if used == fields.size { at + 1 } else { none }
  }

  none
}

fn is_strength(cell: Str) -> Bool {
  whole = cell.cut(',').0.trim()
  whole != "" and not is_offset(whole) and read_number(cell.trim().replace(",", ".")) is not none
}

// Where tabs or semicolons part the fields, a comma is a decimal mark. In a row that ends with its
// fraction of a second, the only sign may be the tab before an empty cell, or an Icelandic date.
fn has_decimal_commas(line: Str) -> Bool {
  if line.has(';') or line.trim().has('\t') { return true }
  (time, some(fraction)) = line.replace("Z", "").trim().cut(',') else return false
  (date, clock) = time.cut(' ')
  if (clock else date).has('.') or fraction.parse_digits(10) is none { return false }
  line.has('\t') or date.has('.')
}
