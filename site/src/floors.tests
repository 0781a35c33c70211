expect parse("Automatic") == Floor.automatic
expect parse(" none ") == Floor.off
expect parse("2") == Floor.at(2.0)
expect parse("-0.5") == Floor.at(-0.5)
expect parse("−1,5") == Floor.at(-1.5)
expect parse("0,125") == Floor.at(0.125)
expect parse("3e-9") == Floor.at(0.000000003)

test "anything else is refused" {
  text = each("", "abc", "2 3", "1,500", "-1,500", "1,2,3", "NaN", "Infinity", "1e999")
  expect parse(text) is none
}

test "a floor reads back as it's shown" (strength: F64) {
  if strength.is_finite() {
    expect parse(Floor.at(strength).label()) == Floor.at(strength)
  }
}
