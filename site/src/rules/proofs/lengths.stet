// The steps by which a written length is shown to read back, from its digits outward.
part of lengths

spec fn is_digits(text: [u8]) -> Bool {
  text.size > 0 and every c in text { '0' <= c <= '9' }
}

spec fn is_word(text: [u8]) -> Bool {
  text.size > 0 and every c in text { '/' <= c <= '9' }
}

// An amount such as 5, 1/2 or 5 1/2 has just these bytes.
spec fn is_amount(text: [u8]) -> Bool {
  text.size > 0 and text[0] != ' ' and every c in text { '/' <= c <= '9' or c == ' ' }
}

// The text has no space to trim and no mark to respell.
spec fn is_tidy(text: [u8]) -> Bool {
  text.size > 0
    and text[0] != ' '
    and text[text.size - 1] != ' '
    and (every c in text { '/' <= c <= '9' or c == ' ' or c == '\'' or c == '"' })
    and every at in 1..text.size { text[at - 1] != '\'' or text[at] != '\'' }
}

proof fn number_reads(text: Str, number: Int) {
  require 0 <= number <= longest_written and text.bytes == signed_decimal(number)
  claim is_digits(text) and text.size <= 9
  claim parse_number(text) == number
}

proof fn one_word(word: [u8]) {
  require is_word(word)
  claim word.word_list() == [word]
}

proof fn two_words(first: [u8], second: [u8]) {
  require is_word(first) and is_word(second)
  claim (first + [' '] + second).word_list() == [first, second]
}

proof fn has_no_dash(text: Str) {
  require is_amount(text)
  claim not text.trim().starts_with("-") and text.replace("-", " ") == text
}

proof fn whole_reads(text: Str, whole: Int, size: Int) {
  require 0 <= whole <= longest_written and text.bytes == signed_decimal(whole)
  require size == inch or size == foot
  claim is_amount(text) and parse_amount(text, size) == whole * size

  number_reads(text, whole)
  one_word(text)
  prove parse_decimal(text, size) == whole * size
}

proof fn fraction_reads(part: Int) {
  require 0 < part < inch
  claim is_word(fraction(part)) and fraction(part).has('/') and fraction(part).size <= 19
  claim parse_fraction(fraction(part), inch) == part

  (top, bottom) = lowest_terms(part)
  number_reads("{top}", top)
  number_reads("{bottom}", bottom)
}

proof fn lone_fraction_reads(text: Str, part: Int) {
  require 0 < part < inch and text == fraction(part)
  claim is_amount(text) and parse_amount(text, inch) == part

  fraction_reads(part)
  one_word(text)
}

proof fn mixed_number_reads(text: Str, whole: Int, part: Int) {
  require 0 <= whole <= longest_written and 0 < part < inch
  require text.bytes == signed_decimal(whole) + [' '] + fraction(part).bytes
  claim is_amount(text) and parse_amount(text, inch) == whole * inch + part

  number_reads("{whole}", whole)
  fraction_reads(part)
  has_no_dash(text)
  two_words(signed_decimal(whole), fraction(part))
}

// The text is an amount and an inch mark.
spec fn says_inches(text: Str, length: Int) -> Bool {
  text.strip_suffix("\"") is some(amount)
    and is_amount(amount)
    and parse_amount(amount, inch) == length
}

proof fn marked_as_inches(text: Str, amount: Str, length: Int) {
  require text.bytes == amount.bytes + ['"']
    and is_amount(amount)
    and parse_amount(amount, inch) == length
  claim says_inches(text, length)
}

proof fn inches_are_written(length: Int) {
  require 0 <= length <= longest_written
  claim says_inches(in_inches(length), length)

  (whole, part) = (length / inch, length % inch)
  if part == 0 {
    whole_reads("{whole}", whole, inch)
  } else if whole == 0 {
    lone_fraction_reads(fraction(part), part)
  } else {
    mixed_number_reads("{whole} {fraction(part)}", whole, part)
  }
}

proof fn feet_alone_read(text: Str, feet: Int, unit: Unit) {
  require 0 <= feet <= longest_written and text.bytes == signed_decimal(feet) + ['\'']
  claim parse(text, unit) == feet * foot

  whole_reads("{feet}", feet, foot)
  prove is_tidy(text)
}

proof fn feet_and_inches_read(text: Str, feet: Int, inches: Str, rest: Int, unit: Unit) {
  require 0 <= feet <= longest_written and says_inches(inches, rest)
  require text.bytes == signed_decimal(feet) + ['\''] + ([' '] + inches.bytes)
  claim parse(text, unit) == feet * foot + rest

  whole_reads("{feet}", feet, foot)
  prove is_tidy(text)
  cut_join(signed_decimal(feet), '\'', [' '] + inches.bytes)
  prove ([' '] + inches.bytes).trim() == inches.bytes
}

proof fn feet_read(length: Int, unit: Unit) {
  require foot <= length <= longest_written
  claim parse(in_feet(length), unit) == length

  (feet, rest) = (length / foot, length % foot)
  if rest == 0 {
    feet_alone_read(in_feet(length), feet, unit)
  } else if rest < inch {
    mixed_number_reads("0 {fraction(rest)}", 0, rest)
    marked_as_inches("0 {in_inches(rest)}", "0 {fraction(rest)}", rest)
    feet_and_inches_read(in_feet(length), feet, "0 {in_inches(rest)}", rest, unit)
  } else {
    inches_are_written(rest)
    feet_and_inches_read(in_feet(length), feet, in_inches(rest), rest, unit)
  }
}
