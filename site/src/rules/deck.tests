import ./helpers { with_room }

test "a 24 foot deck has 19 joists at 16 inches" {
  deck = Deck {}
  expect deck.last_joist() == 18
  expect deck.measure(Span { row: 0, from: 3, to: 9 }) == 8 * foot
}

test "the last bay takes up an odd length" {
  deck = Deck { length: 10 * foot }
  expect deck.last_joist() == 8
  expect deck.measure(Span { row: 0, from: 7, to: 8 }) == 8 * inch
}

test "a joist that would overlap the end of the frame is left out" {
  expect Deck { length: 8 * foot + 2 * inch }.last_joist() == 6
  expect Deck { length: 8 * foot + 3 * inch }.last_joist() == 7
}

test "only the pieces at the ends of a row overhang" {
  deck = Deck { length: 8 * foot, overhang: inch }
  expect deck.measure(Span { row: 0, from: 0, to: 2 }) == 33 * inch
  expect deck.measure(Span { row: 0, from: 2, to: 4 }) == 32 * inch
  expect deck.measure(Span { row: 0, from: 0, to: 6 }) == 98 * inch
}

test "the last row is ripped to fit" {
  // 25 rows and their gaps take 140 5/8 of the 144 inches.
  expect Deck {}.row_count() == 26
  expect Deck {}.row_width(24) == 5 * inch + 8
  expect Deck {}.row_width(25) == 3 * inch + 6
}

test "a width that ends in a gap needs no further row" {
  deck = Deck { width: 45 * inch }
  expect deck.row_count() == 8
  expect deck.row_width(7) == deck.board_width
}

test "wood that would make a piece isn't scrap" (deck: Deck, from: Joist) {
  span = Span { row: 0, from, to: min(90, from + deck.min_joists - 1) }
  if deck.allows(span) { expect not deck.is_scrap(deck.measure(span)) }
}

expect Deck {}.is_scrap(32 * inch - 1)
expect not Deck { length: 10 * foot }.is_scrap(24 * inch)

test "wood is scrap if no span that's allowed is as short" (drawn: Deck) {
  deck = with_room(drawn, 1)
  var shortest = deck.row_length()
  for from in 0..deck.last_joist() {
    for to in from + deck.min_joists - 1..=deck.last_joist() {
      shortest = min(shortest, deck.measure(Span { row: 0, from, to }))
    }
  }

  expect deck.is_scrap(shortest - 1) and not deck.is_scrap(shortest)
}

test "on a short deck, every piece takes in an overhang or the last bay" {
  (deck, shortest) = each(
    (Deck { length: 4 * foot, overhang: inch }, 33 * inch),
    (Deck { length: 50 * inch, min_joists: 4 }, 50 * inch),
  )
  expect deck.is_scrap(shortest - 1) and not deck.is_scrap(shortest)
}
