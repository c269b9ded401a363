// The things that someone does about the lumberyard: its prices, and the boards to buy there.
import browser
import ./job
import ./rules/bargains
import ./rules/lengths { in_feet }
import ./rules/project { Project }
import ./rules/shopping
import ./rules/store { Offer, parse_price }
import ./words { dollars }

// What `buy_cheapest` would make of the plan.
pub live cheapest = bargains.at_cheapest(job.plan, job.offers)
pub live cheapest_total = shopping.total(shopping.list(@cheapest, job.offers))

pub fn buy_cheapest() {
  count = @cheapest.boards.count((id, board) => job.plan.boards[id] != board)
  changed = "Changed the length of {count.with_noun("board", "boards")} to buy."
  job.set_plan(@cheapest, "{changed} New boards come to {dollars(@cheapest_total)}.")
}

pub fn buy_all() {
  count = job.shopping_list.sum(line => line.boards.size)
  var plan = copy job.plan
  plan.buy_all()
  job.set_plan(plan, "Put {count.with_noun("new board", "new boards")} on hand.")
}

pub fn set_sold(offer: Offer, is_sold: Bool) { update(Offer { ..offer, is_sold }) }

pub fn enter_price(offer: Offer, typed: Str) {
  price = parse_price(typed, decimal_mark())
    else return job.refuse("Give a price from 0.01 to 1,000 dollars.")
  update(Offer { ..offer, price })
}

// This goes by the reader's language, where `locale` would go by the page's.
fn decimal_mark() -> Text {
  parts = NumberFormat(navigator.language).format_to_parts(0.5) catch _ { return "." }
  parts.first_where(part => part.type == "decimal")?.value else "."
}

fn update(changed: Offer) {
  offers = job.offers.map(offer => if offer.length == changed.length { changed } else { offer })
  job.set_project(
    Project { plan: job.plan, offers },
    "Updated the lumberyard's {in_feet(changed.length)} boards.",
  )
}
