import ./helpers { own, plan_with, span }
import ./lengths { foot }

test "a row's pieces and gaps come in order" {
  var plan = plan_with([16], Deck { width: foot })
  plan.lay(span(1, 15, 18), :pile(own(0)))
  plan.lay(span(1, 3, 6), :pile(own(0)))
  expect in_row(plan, 1).map(stretch => stretch.wood?.board) == [none, some(0), none, some(0)]
  expect gaps(plan) == [span(0, 0, 18), span(1, 0, 3), span(1, 6, 15), span(2, 0, 18)]
}

test "a 10 foot board is cut back to the seventh bay, from either end" {
  expect cut_back(Deck {}, span(0, 0, 18), 10 * foot, :left) == span(0, 0, 7)
  expect cut_back(Deck {}, span(0, 0, 18), 10 * foot, :right) == span(0, 11, 18)
}

test "a board is cut back further rather than leave a stub" {
  expect cut_back(Deck {}, span(0, 8, 18), 12 * foot, :left) == span(0, 8, 16)
}

test "wood that's too short gives no piece" {
  expect cut_back(Deck {}, span(0, 0, 18), 2 * foot, :left) is none
  expect cut_back(Deck {}, span(0, 0, 3), 3 * foot, :left) is none
}

test "one bare bay is a gap, wherever it is" {
  var plan = plan_with([], Deck { width: foot, min_joists: 2 })
  (row, bay) = (each(0, 1, 2), each(0, 9, 17))
  for other_row in 0..3 {
    for from in 0..18 { plan.lay(span(other_row, from, from + 1), :store(2 * foot)) }
  }

  expect gaps(plan).is_empty()
  plan.remove(span(row, bay, bay + 1))
  expect gaps(plan) == [span(row, bay, bay + 1)]
}
