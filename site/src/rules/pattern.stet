// Finds two kinds of row that new boards can make, and that can be laid by turns with no flag.
import ./deck { Deck, Joist, Span }
import ./store { Offer }

// The joists on which pieces end, in the even rows and in the odd ones.
pub data Pattern { ends: [List<Joist>; 2] }

pub fn Pattern.has_end(self, row: Int, joist: Joist) -> Bool { @ends[row % 2].has(joist) }

// The cheapest way to finish both rows: its cost in cents, and where its next piece ends.
data Way { cents: Int, to: Joist }

// The two rows are laid together, and the next piece always goes in the one that's behind. So the
// only joint that it can come too close to is the other row's latest.
fn behind(reached: [Joist; 2]) -> Size {
  if reached[0] <= reached[1] { 0 } else { 1 }
}

// The pattern that costs least, with a board for each piece, or none if there's no such pattern.
pub fn cheapest(deck: Deck, offers: [Offer]) -> Pattern? {
  last = deck.last_joist()
  pieces = List.filled_by(last + 1, from => pieces_from(from, deck, offers))
  row_counts = [deck.row_count().ceil_div(2), deck.row_count() / 2]

  // There's a way for each pair of joists that the rows may have reached.
  var ways = List.filled(last + 1, List<Way?>.filled(last + 1, none))
  ways[last][last] = Way { cents: 0, to: last }
  for even in reverse 0..=last {
    for odd in reverse 0..=last {
      reached: [Joist; 2] = [even, odd]
      kind = behind(reached)
      other = reached[1 - kind]

      for (to, cents) in pieces[reached[kind]] {
        if to < last and 0 < other < last and (to - other).abs() < deck.stagger { continue }
        rest = (if kind == 0 { ways[to][odd] } else { ways[even][to] }) else continue
        way = Way { cents: cents * row_counts[kind] + rest.cents, to }
        if way.cents < (ways[even][odd]?.cents else Int.max_value()) { ways[even][odd] = way }
      }
    }
  }

  var pattern = Pattern { ends: [[], []] }, reached: [Joist; 2] = [0, 0]
  while reached != [last, last] {
    (kind, way) = (behind(reached), try ways[reached[0]][reached[1]])
    pattern.ends[kind].push(way.to)
    reached[kind] = way.to
  }

  pattern
}

// Where a piece from this joist can end, and the cents that its board would cost.
fn pieces_from(from: Joist, deck: Deck, offers: [Offer]) -> List<(Joist, Int)> {
  var found = List<(Joist, Int)>()
  for to in from + deck.min_joists - 1..=deck.last_joist() {
    offer = store.cheapest(offers, deck.measure(Span { row: 0, from, to })) else break
    found.push((to, offer.price.units))
  }

  found
}
