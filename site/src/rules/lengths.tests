test "lengths are written as a carpenter would" {
  expect in_feet(0) == `0"`
  expect in_feet(2) == `1/8"`
  expect in_feet(16 * foot) == `16'`
  expect in_feet(5 * foot + 8) == `5' 0 1/2"`
  expect in_feet(63 * inch + 14) == `5' 3 7/8"`
  expect in_inches(63 * inch + 14) == `63 7/8"`
}

test "twelve and a half feet can be typed in many ways" {
  typed =
    each("12.5", "12 1/2", `12'6"`, "12' 6", `12'-6"`, "12 FT 6 in", "12’ 6”", `150"`, "150''")
  expect parse(typed, :feet) == 150 * inch
}

test "a bare number is in the field's own unit" {
  expect parse("16", :feet) == 16 * foot
  expect parse("16", :inches) == 16 * inch
  expect parse(each("5-1/2", "5 1/2", "5.5", "11/2"), :inches) == 88
  expect parse(".125", :inches) == 2
}

test "what isn't an exact length is refused" {
  typed =
    each("", "ten", "-4", "1/0", "1/3", "5.01", "12 6", "1'2'3", "'", ".", "9999999999999999999")
  expect parse(typed, :inches) is none
}

test "a length reads back as it was written" (length: u16, shown_in: Unit, read_in: Unit) {
  expect parse(shown_in.show(length), read_in) == Int(length)
}

test "no text reads as a negative length" (typed: Text, unit: Unit) {
  expect (parse(typed, unit) else 0) >= 0
}
