import ./helpers { own, plan_with, span }
import ./lengths { foot }

test "a chain of offcuts is counted once, whichever piece is removed first" {
  var plan = plan_with([16])
  for row in 0..3 { plan.lay(span(row, 0, 3), :pile(own(0))) }
  expect pile(plan) == [Stock { wood: own(0), length: 4 * foot - 6, is_offcut: true }]

  first = each(0..3)
  plan.remove(span(first, 0, 3))
  expect pile(plan) == [Stock { wood: own(0), length: 8 * foot - 4, is_offcut: true }]
  plan.remove(span((first + 2) % 3, 0, 3))
  expect pile(plan) == [Stock { wood: own(0), length: 12 * foot - 2, is_offcut: true }]
  plan.remove(span((first + 1) % 3, 0, 3))
  expect pile(plan) == [Stock { wood: own(0), length: 16 * foot, is_offcut: false }]
}

test "the pile is longest first, without the boards that are used up" {
  var plan = plan_with([8, 10, 12])
  plan.lay(span(0, 0, 6), :pile(own(0)))
  expect pile(plan).map(stock => stock.wood.board) == [2, 1]
}

test "boards on hand are bundled by length, without those to buy" {
  var plan = plan_with([8, 12, 8, 8])
  plan.lay(span(0, 0, 3), :pile(own(2)))
  plan.lay(span(1, 0, 3), :store(8 * foot))
  expect bundles(plan) == [
    Bundle { length: 12 * foot, count: 1, unused: [1] },
    Bundle { length: 8 * foot, count: 3, unused: [0, 3] },
  ]
}
