import ./helpers { plan_with, span }

// Lays one row with an 8 foot board that needs no cut and two other pieces, and changes the deck.
fn spans_kept(deck: Deck) -> List<Span> {
  var plan = plan_with([8, 24])
  plan.lay(span(5, 0, 6), :pile(0))
  plan.lay(span(5, 6, 14), :pile(1))
  plan.lay(span(5, 14, 18), :store(8 * foot))
  resized(plan, deck).pieces.map(piece => piece.span)
}

expect spans_kept(Deck { width: 20 * foot }).size == 3
expect spans_kept(Deck { width: 2 * foot }).is_empty()
expect spans_kept(Deck { spacing: 12 * inch }).is_empty()
expect spans_kept(Deck { length: 30 * foot }) == [span(5, 0, 6), span(5, 6, 14)]
expect spans_kept(Deck { overhang: inch }) == [span(5, 6, 14), span(5, 14, 18)]

test "no stub is left that nothing could cover" {
  expect spans_kept(each(Deck { length: 20 * foot }, Deck { min_joists: 6 })) == [span(5, 0, 6)]
}

test "a deck that's longer by less than a joist keeps its end pieces" {
  expect spans_kept(Deck { length: 24 * foot + 2 * inch }).size == 3
}

test "a stub takes up no piece in another row" {
  var plan = plan_with([24, 24])
  for row in 0..3 { plan.lay(span(row, 4, 8), :pile(0)) }
  plan.lay(span(1, 0, 3), :pile(1))
  expect resized(plan, Deck { stagger: 1 }).pieces.map(piece => piece.span)
    == [span(0, 4, 8), span(2, 4, 8)]
}
