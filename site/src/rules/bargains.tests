import ./cuts { cut_list }
import ./deck { Deck, Span }
import ./helpers { plan_with, span }
import ./lengths { foot }
import ./planner
import ./store { Usd, usual_offers }

// Buys one board of `feet` for a 5' 4" piece, and gives the length that it's changed to.
fn changed_to(feet: Int, offers: [Offer]) -> Int {
  var plan = plan_with([])
  id = plan.lay(span(0, 0, 4), :store(feet * foot))
  at_cheapest(plan, offers).boards[id.board].length / foot
}

fn offer(feet: Int, dollars: Int) -> Offer {
  Offer { length: feet * foot, price: Usd.units(100 * dollars) }
}

expect changed_to(20, usual_offers()) == 8
expect changed_to(8, [offer(8, 12), offer(16, 11)]) == 16
expect changed_to(8, [offer(5, 1), offer(8, 12)]) == 8

test "on a tie a board keeps its length if it can, and otherwise takes the shortest" {
  offers = [offer(10, 14), offer(12, 14), offer(20, 33)]
  expect changed_to(12, offers) == 12 and changed_to(20, offers) == 10
}

test "a length that isn't sold is replaced even by a dearer one, and stays if none will do" {
  unsold = Offer { ..offer(8, 11), is_sold: false }
  expect changed_to(each(8, 9), [unsold, offer(20, 33)]) == 20
  expect changed_to(8, [offer(5, 1), unsold]) == 8 and changed_to(9, []) == 9
}

test "a board needs a saw cut between its pieces, and none after the last" {
  (kerf, rows, feet) = each((2, 2, 10), (0, 2, 8), (2, 1, 4))
  var plan = plan_with([], Deck { length: 4 * foot, kerf })
  id = plan.lay(span(0, 0, 3), :store(20 * foot))
  for row in 1..rows { plan.lay(span(row, 0, 3), :pile(id)) }
  expect at_cheapest(plan, [offer(4, 1), offer(8, 2), offer(10, 3)]).boards[id.board].length
    == feet * foot
}

// With so few prices, ties are common.
data Stocking { dollars: Int where 1 <= it <= 3, is_sold: Bool }

test "every piece keeps its number and letter, and a second time changes nothing" (
  stockings: [Stocking; 6],
) {
  var offers = usual_offers()
  for at, stocking in stockings {
    offers[at].price = Usd.units(100 * stocking.dollars)
    offers[at].is_sold = stocking.is_sold
  }

  plan =
    planner.filled(plan_with([24, 9], Deck { length: 22 * foot, width: 2 * foot }), usual_offers())
  changed = at_cheapest(plan, offers)
  expect labels(changed) == labels(plan)
  expect at_cheapest(changed, offers) == changed
}

fn labels(plan: Plan) -> List<(BoardId, Int, Span)> {
  cut_list(plan).flat_map(account => account.cuts().map(cut => (account.id, cut.number, cut.span)))
}
