// Cuts a line of a list into its fields. Only this file decides what a comma in a list means.
import ./notation { is_offset, read_number, read_stamp }

const space = ascii_set(" ")

// Empty cells aren't among the fields, and every decimal mark in them is a point.
pub data Row { fields: List<Text>, is_first_cell_empty: Bool }

pub fn split(written: Str) -> Row {
  line = unquote(written.replace("\u{feff}", "").replace("\u{a0}", " ").replace("−", "-"))
  style = line.style()
  Row {
    fields: line.fields_before(line.text.size, style),
    is_first_cell_empty: line.is_first_cell_empty(style.quoted_time_end),
  }
}

table Meaning  | spelling: Str {
  separator    | " "
  decimal_mark | "."
}

// How a line uses its commas. Its quotes matter only if its time has a comma inside them, and then
// `quoted_time_end` is where they close. Every quoted comma is then a decimal mark, and one just
// after the time is a separator. Any other comma is loose.
data Style { quoted_time_end: Size?, loose: Meaning }

fn Style.meaning_of(self, comma: Comma) -> Meaning {
  time_end = @quoted_time_end else return @loose
  if comma.is_quoted { :decimal_mark } else if comma.at == time_end { :separator } else { @loose }
}

// A line with its quotation marks taken out. The positions are in `text`.
data Unquoted { text: Text = "", quotes: List<Size> = [], commas: List<Comma> = [] }

data Comma { at: Size, is_quoted: Bool }

fn unquote(written: Str) -> Unquoted {
  var line = Unquoted {}
  for at, part in written.split('"').list() {
    if at > 0 { line.quotes.push(line.text.size) }
    for offset, byte in part.bytes {
      if byte == ',' {
        line.commas.push(Comma { at: line.text.size + offset, is_quoted: at % 2 == 1 })
      }
    }

    line.text.add(part)
  }

  line
}

// Semicolons and white space always part fields.
fn Unquoted.fields_before(self, end: Size, style: Style) -> List<Text> {
  var spelled = "", start: Size = 0
  for comma in @commas {
    if comma.at >= end { break }
    spelled.add(@text[start..comma.at])
    spelled.add(style.meaning_of(comma).spelling)
    start = comma.at + 1
  }

  spelled.add(@text[start..end])
  spelled.replace(";", " ").words().list().map(word => "{word}")
}

// The loose commas of a line all mean the same. They part its fields, as in a CSV, unless one of
// these signs says otherwise.
fn Unquoted.style(self) -> Style {
  quoted_time_end = @end_of_quoted_time()
  are_decimal = @has_other_separators()
    or @ends_in_fraction(quoted_time_end)
    or (quoted_time_end is some(end) and @is_quoted_time_and_strength(end))
  Style { quoted_time_end, loose: if are_decimal { :decimal_mark } else { :separator } }
}

// The first quoted comma is in the time if, as a decimal mark, it leaves a time and nothing else up
// to the closing quote. Otherwise it's in a strength, or the whole row is quoted.
fn Unquoted.end_of_quoted_time(self) -> Size? {
  comma = try @commas.first_where(it => it.is_quoted)
  end = @quotes.first_where(quote => quote > comma.at) else @text.size
  fields = @fields_before(end, Style { quoted_time_end: end, loose: :separator })
  (_, used) = try read_stamp(fields)
  if used == fields.size { end } else { none }
}

// A semicolon anywhere, or a tab between two fields.
fn Unquoted.has_other_separators(self) -> Bool { @text.has(';') or @text.trim().has('\t') }

// As in `3.11.2025 04:05:06,25`. The digits after the comma could be a strength, so it takes a
// point in the date, as in Iceland, or a tab before an empty cell.
fn Unquoted.ends_in_fraction(self, quoted_time_end: Size?) -> Bool {
  comma = @first_bare_comma(quoted_time_end) else return false
  (time, fraction) = (@text[..comma.at].replace("Z", ""), @text[comma.at + 1..].replace("Z", ""))
  (date, clock) = time.trim_start().cut(' ')
  fraction.trim_end().parse_digits(10) is not none
    and not has_point(clock else date)
    and (has_point(date) or @text.has('\t'))
}

// `text` is before the first bare comma, so any comma in it stands for a point.
fn has_point(text: Str) -> Bool { text.has('.') or text.has(',') }

// As in `"2025-11-03 04:05:06,25",1,5`. In a row of just those two cells, a comma in the strength
// needs no quotes.
fn Unquoted.is_quoted_time_and_strength(self, time_end: Size) -> Bool {
  if @quotes != [0, time_end] { return false }
  (whole, fraction) = (@text[time_end..].strip_prefix(",") else return false).trim().cut(',')
  whole != ""
    and not is_offset(whole)
    and read_number("{whole}.{fraction else return false}") is not none
}

fn Unquoted.is_first_cell_empty(self, quoted_time_end: Size?) -> Bool {
  start = @text.bytes.skip(0, space)
  @text.get(start) is some(';' | '\t') or @first_bare_comma(quoted_time_end)?.at == start
}

// Passes over those that are decimal marks by being inside quotes.
fn Unquoted.first_bare_comma(self, quoted_time_end: Size?) -> Comma? {
  @commas.first_where(comma => quoted_time_end is none or not comma.is_quoted)
}
