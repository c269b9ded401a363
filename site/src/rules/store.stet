// What the lumberyard sells.
import ./lengths { foot }
import ./plan { BoardLength }

pub type Usd = Decimal(2)
pub type Price = Usd where 0 < it <= 1000, "Give a price from 0.01 to 1,000 dollars."

pub data Offer { length: BoardLength, price: Price, is_sold: Bool = true }

// These prices are only a place to start.
pub fn usual_offers() -> List<Offer> {
  [
    Offer { length: 8 * foot, price: 11.50 },
    Offer { length: 10 * foot, price: 14.50 },
    Offer { length: 12 * foot, price: 17.25 },
    Offer { length: 14 * foot, price: 20.50 },
    Offer { length: 16 * foot, price: 23.00 },
    Offer { length: 20 * foot, price: 33.00 },
  ]
}

pub spec fn sells(offers: [Offer], length: Int) -> Bool {
  any offer in offers { offer.is_sold and offer.length == length }
}

// The cheapest board for sale that's at least this long.
pub fn cheapest(offers: [Offer], length: Int) -> Offer? {
  claim if result is some(best) { offers.has(best) and best.is_sold and best.length >= length }
  claim every offer in offers {
    if offer.is_sold and offer.length >= length {
      result is some(best) and best.price <= offer.price
    }
  }

  long_enough = offers.filter(offer => offer.is_sold and offer.length >= length)
  long_enough.min_by(offer => offer.price)
}
