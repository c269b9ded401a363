// Changes the boards to buy for the cheapest lengths that will give the same pieces.
import ./lumber { Board, BoardId, BoardLength, WoodId }
import ./plan { Plan, keeps_deck_and_pile, wood_used }
import ./shopping { cents_for, cents_to_pay }
import ./store { Offer, sells }

spec fn will_do(offer: Offer, needed: Int) -> Bool { offer.is_sold and offer.length >= needed }

// `chosen` is the cheapest length that will do. On a tie it's the `current` one if it can be, and
// otherwise the shortest. If nothing will do, it's the current one.
spec fn is_best(chosen: Int, current: Int, needed: Int, offers: [Offer]) -> Bool {
  if not offers.any(offer => will_do(offer, needed)) { return chosen == current }

  any best in offers {
    will_do(best, needed) and best.length == chosen and every other in offers {
      if will_do(other, needed) {
        best.price <= other.price
          and if other.price == best.price and chosen != current {
            other.length != current and chosen <= other.length
          }
      }
    }
  }
}

fn best_length(current: BoardLength, needed: Int, offers: [Offer]) -> BoardLength {
  claim is_best(result, current, needed, offers)
  claim if offers.all_distinct(offer => offer.length)
      and sells(offers, current)
      and current >= needed {
    cents_for(offers, result) <= cents_for(offers, current)
  }

  long_enough = offers.filter(offer => offer.is_sold and offer.length >= needed)
  best = long_enough.min_by(offer => (offer.price, offer.length != current, offer.length))
  best?.length else current
}

// The board is still to be bought, in the best length for its pieces and the saw cuts between them.
spec fn is_bought_best(id: BoardId, before: Plan, after: Plan, offers: [Offer]) -> Bool {
  needed = wood_used(before.deck, before.pieces, WoodId { board: id }) - before.deck.kerf

  after.boards.get(id) is some(board)
    and board.origin == :to_buy
    and is_best(board.length, before.boards[id].length, needed, offers)
}

spec fn all_are_sold(plan: Plan, offers: [Offer]) -> Bool {
  offers.all_distinct(offer => offer.length)
    and every _, board in plan.boards { board.origin == :on_hand or sells(offers, board.length) }
}

pub fn at_cheapest(plan: Plan, offers: [Offer]) -> Plan {
  claim every id, board in plan.boards {
    board.origin == :on_hand or is_bought_best(id, plan, result, offers)
  }

  // Every piece stays in its place and on its board, and no board comes or goes.
  claim result.pieces == plan.pieces and keeps_deck_and_pile(plan, result)
  claim every id: BoardId { result.boards.has(id) == plan.boards.has(id) }

  // The total can only go up if some length is no longer sold.
  claim if all_are_sold(plan, offers) { cents_to_pay(result, offers) <= cents_to_pay(plan, offers) }

  var changed = copy plan
  for id, board in plan.boards {
    invariant every other, was in plan.boards {
      if _rest.has(other) or was.origin == :on_hand {
        changed.boards.get(other) == was
      } else {
        is_bought_best(other, plan, changed, offers)
      }
    }

    invariant if all_are_sold(plan, offers) {
      cents_to_pay(changed, offers) <= cents_to_pay(plan, offers)
    }

    if board.origin == :to_buy {
      changed.buy_instead(id, best_length(board.length, plan.wood_needed(id), offers))
    }
  }

  changed
}
