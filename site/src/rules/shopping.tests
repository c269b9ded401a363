import ./helpers { own, plan_with, span }
import ./lengths { foot }

test "each new board is bought once, however many pieces it gives" {
  var plan = plan_with([16])
  plan.lay(span(0, 0, 3), :pile(own(0)))
  shared = plan.lay(span(1, 0, 3), :store(16 * foot))
  plan.lay(span(2, 0, 3), :pile(shared))
  plan.lay(span(3, 0, 12), :store(16 * foot))
  plan.lay(span(4, 0, 3), :store(9 * foot))

  expect list(plan, store.usual_offers()) == [
    Line { length: 9 * foot, boards: [3], price: none, is_sold: false },
    Line { length: 16 * foot, boards: [1, 2], price: 23.00, is_sold: true },
  ]
  expect total(list(plan, store.usual_offers())) == 46.00
  expect screw_count(plan) == 58
}
