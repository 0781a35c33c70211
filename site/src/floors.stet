// The strength below which a list's tremors are faint, as the technician has set it.
import json { Json }
import ./notation

pub type Floor = automatic | off | at(F64)

pub Floor is Json

pub fn Floor.label(self) -> Text {
  match self {
    :automatic => "Automatic"
    :off => "None"
    :at(strength) => "{strength}"
  }
}

// Reads what was typed. As in a list, a number may have a decimal comma or a true minus sign.
pub fn parse(typed: Str) -> Floor? {
  text = typed.trim().lower_ascii().replace("−", "-")
  if text == "automatic" { return :automatic }
  if text == "none" { return :off }
  if could_be_thousands(text) { return none }
  :at(try notation.read_number(text.replace(",", ".")))
}

// 1,500 could be either of two numbers, but 0,125 and 1,5 couldn't.
fn could_be_thousands(text: Str) -> Bool {
  (whole, some(rest)) = text.cut(',') else return false
  rest.size == 3 and whole.to_int() is some(-999..=-1 | 1..=999)
}
