// What the lumberyard sells.
import unicode
import ./lengths { foot }
import ./lumber { BoardLength }

pub type Usd = Decimal(2)
pub type Price = Usd where 0 < it <= 1000

pub data Offer { length: BoardLength, price: Price, is_sold: Bool = true }

// These prices are only a place to start.
pub fn usual_offers() -> List<Offer> {
  [
    Offer { length: 8 * foot, price: 11.50 },
    Offer { length: 10 * foot, price: 14.50 },
    Offer { length: 12 * foot, price: 17.25 },
    Offer { length: 14 * foot, price: 20.50 },
    Offer { length: 16 * foot, price: 23.00 },
    Offer { length: 20 * foot, price: 33.00 },
  ]
}

// Reads a price such as 12.5, $12.50 or $1,000. A point does as well as the reader's own decimal
// mark. Returns none for anything else, and for an amount that's out of range.
pub fn parse_price(typed: Str, decimal_mark: Str) -> Price? {
  text = unicode.trim(typed)
  var amount =
    with_plain_digits(unicode.trim(text.strip_prefix("$") else text)).replace(decimal_mark, ".")

  // No other price is large enough to have a comma.
  if amount.strip_prefix("1,000") is some(rest) { amount = "1000{rest}" }

  // Some would mean a thousand by 1.000, so it mustn't be taken for one dollar.
  if amount.cut('.').1 is some(decimals) and decimals.size > 2 { return none }
  Price.of(try Usd.read(amount))
}

fn with_plain_digits(text: Str) -> Text {
  var plain = ""
  for char in text.chars {
    if unicode.digit_value(char) is some(digit) {
      plain.add("{digit}")
    } else {
      plain.push_char(char)
    }
  }

  plain
}

pub spec fn sells(offers: [Offer], length: Int) -> Bool {
  any offer in offers { offer.is_sold and offer.length == length }
}

// The cheapest board for sale that's at least this long.
pub fn cheapest(offers: [Offer], length: Int) -> Offer? {
  claim if result is some(best) { offers.has(best) and best.is_sold and best.length >= length }
  claim every offer in offers {
    if offer.is_sold and offer.length >= length {
      result is some(best) and best.price <= offer.price
    }
  }

  long_enough = offers.filter(offer => offer.is_sold and offer.length >= length)
  long_enough.min_by(offer => offer.price)
}
