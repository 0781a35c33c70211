// How a time, an offset and a number are written in a row's fields. No field has a comma.
import ./stamps { Stamp }

// Returns the time that the fields begin with, and how many of them it takes up.
pub fn read_stamp(fields: [Text]) -> (Stamp, Size)? {
  if fields is [first, second, ..] and are_bare_date_and_time(first, second) { return none }
  if read_number(fields[0]) is some(seconds) { return (try stamps.from_seconds(seconds), 1) }
  (date, joined_time) = fields[0].cut('T')
  time_of_day = joined_time else try fields.get(1)
  used: Size = if joined_time is none { 2 } else { 1 }
  if fields.get(used) is some(offset) and is_offset(offset) {
    return (try stamps.read_date_time(date, "{time_of_day}{offset}"), used + 1)
  }

  (try stamps.read_date_time(date, time_of_day), used)
}

// 20251103 040618.995 would pass for Unix seconds in 1970, and a strength.
fn are_bare_date_and_time(date: Str, time: Str) -> Bool {
  (whole, fraction) = time.cut('.')
  date.size == 8
    and whole.size == 6
    and [date, whole, fraction else ""].all(part => part.bytes.all(byte => byte.is_digit()))
}

// Nobody writes a strength as +0100 or -05:00.
pub fn is_offset(field: Str) -> Bool {
  field.bytes is ['+' | '-', '0', '0'..='9', '0'..='9', '0'..='9'] | ['+' | '-', _, _, ':', _, _]
}

// But -1200 or +05 could be either, and a wrong guess would put the time hours out.
pub fn could_be_offset(field: Str) -> Bool {
  match field.bytes {
    ['+' | '-', '0', '0'..='9'] => true
    ['+' | '-', '1', '0'..='4', _, _] => field[3..] is "00" | "15" | "30" | "45"
    else => false
  }
}

pub fn read_number(field: Str) -> F64? {
  number = try field.to_float()
  if number.is_finite() { number } else { none }
}
