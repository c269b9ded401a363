// Lengths as a tape measure gives them. Every length in the program is a whole number of sixteenths
// of an inch, so that sums are exact.
part proofs/lengths

pub const inch = 16
pub const foot = 12 * inch

// This is far longer than any board or row.
const longest_written = 1000 * foot

// What a number means if it's typed with no mark after it.
pub table Unit | sixteenths: Int {
  feet         | foot
  inches       | inch
}

pub fn Unit.show(self, length: Int) -> Text {
  match self {
    :feet => in_feet(length)
    :inches => in_inches(length)
  }
}

// Writes a length as in 5' 3 7/8".
pub fn in_feet(length: Int) -> Text {
  if length < foot { return in_inches(length) }
  if length % foot == 0 { return "{length / foot}'" }
  rest = length % foot

  // Without the zero, 5' 1/2" is easily misread as five and a half feet.
  "{length / foot}' {if rest < inch { "0 " } else { "" }}{in_inches(rest)}"
}

// Writes a length as in 63 7/8".
pub fn in_inches(length: Int) -> Text {
  (whole, part) = (length / inch, length % inch)
  if part == 0 { return "{whole}\"" }
  if whole == 0 { "{fraction(part)}\"" } else { "{whole} {fraction(part)}\"" }
}

fn fraction(sixteenths: Int) -> Text {
  (top, bottom) = lowest_terms(sixteenths)
  "{top}/{bottom}"
}

fn lowest_terms(sixteenths: Int) -> (Int, Int) {
  claim result.0 * inch == sixteenths * result.1 and result.1 is 1 | 2 | 4 | 8 | 16

  var top = sixteenths, bottom = inch
  while top % 2 == 0 and bottom > 1 { (top, bottom) = (top / 2, bottom / 2) }

  (top, bottom)
}

// Longer spellings come first, so that "inches" isn't taken for "in". A phone types curly quotes.
const foot_marks: List<Text> = ["feet", "foot", "ft", "′", "’", "‘"]
const inch_marks: List<Text> = ["inches", "inch", "in", "\u{2033}", "”", "“", "''"]

// Reads a length such as 12, 12.5, 12' 6", 12 ft 6-1/2 in or 5/8. Returns none for anything else,
// including a length that falls between two sixteenths, since rounding it would invent or lose
// wood.
pub fn parse(typed: Str, unit: Unit) -> Int? {
  claim never panics
  claim if result is some(length) { length >= 0 }

  text = with_plain_marks(typed)
  (feet, after_feet) = text.cut('\'')
  if after_feet is some(rest) {
    return (try parse_amount(feet, foot)) + (try parse_inches_after_feet(rest.trim()))
  }

  if text.strip_suffix("\"") is some(inches) { return parse_amount(inches, inch) }
  parse_amount(text, unit.sixteenths)
}

fn with_plain_marks(typed: Str) -> Text {
  claim if is_tidy(typed) { result == typed }

  var text = typed.trim().lower_ascii()
  for mark in foot_marks {
    invariant if is_tidy(typed) { text == typed }

    text = text.replace(mark, "'")
  }

  for mark in inch_marks { text = text.replace(mark, "\"") }

  text
}

fn parse_inches_after_feet(text: Str) -> Int? {
  if text.is_empty() { return 0 }
  inches = text.strip_prefix("-") else text
  parse_amount(inches.strip_suffix("\"") else inches, inch)
}

// Reads 5, 5.5, 1/2, 5 1/2 or 5-1/2, as that many of a unit that's `size` sixteenths long.
fn parse_amount(text: Str, size: Int) -> Int? {
  require size == inch or size == foot
  claim never panics
  claim terminates
  claim if result is some(length) { 0 <= length <= 2 * most_typed * size }

  if text.trim().starts_with("-") { return none }
  spaced = text.replace("-", " ")
  match spaced.words().list() {
    [only] if only.has('/') => parse_fraction(only, size)
    [only] => parse_decimal(only, size)
    [whole, part] => (try parse_number(whole)) * size + (try parse_fraction(part, size))
    else => none
  }
}

fn parse_fraction(text: Str, size: Int) -> Int? {
  (top, bottom) = text.cut('/')
  divide_exactly((try parse_number(top)) * size, try parse_number(try bottom))
}

fn parse_decimal(text: Str, size: Int) -> Int? {
  (whole, after_point) = text.cut('.')
  decimals = after_point else ""
  digits = try parse_number("{whole}{decimals}")
  divide_exactly(digits * size, 10.pow(decimals.size))
}

// Nine digits are more than any deck needs, and too few to overflow.
const most_typed = 999_999_999

fn parse_number(text: Str) -> Int? {
  claim if result is some(number) { 0 <= number <= most_typed and text.size <= 9 }

  if text.size > 9 { none } else { text.parse_digits(10) }
}

fn divide_exactly(top: Int, bottom: Int) -> Int? {
  if bottom > 0 and top % bottom == 0 { top / bottom } else { none }
}

// A length reads back as itself, whichever way it's written, and whichever field it's typed in.
pub proof fn reads_back(length: Int, unit: Unit) {
  require 0 <= length <= longest_written
  claim parse(in_inches(length), unit) == length
  claim parse(in_feet(length), unit) == length

  // Less than a foot is written in inches either way.
  inches_are_written(length)
  if length >= foot { feet_read(length, unit) }
}
