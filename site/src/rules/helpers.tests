import ./cuts { cut_list }
import ./deck { Deck, Joist, Row, Span }
import ./lengths { foot }
import ./lumber { BoardId, WoodId }
import ./plan { Plan }

pub fn span(row: Row, from: Joist, to: Joist) -> Span { Span { row, from, to } }

// A board's own wood.
pub fn own(board: BoardId) -> WoodId { WoodId { board } }

// Makes a generated deck into one that a plan can have, with no more than so many rows.
pub fn with_room(deck: Deck, rows: Int) -> Deck {
  Deck {
    ..deck,
    width: (rows * deck.pitch()).clamp(foot, deck.width),
    min_joists: min(deck.min_joists, deck.last_joist() + 1),
  }
}

// A plan with nothing laid, and boards of these lengths in feet, whose ids count up from 0.
pub fn plan_with(feet: [Int], deck: Deck = Deck {}) -> Plan {
  var plan = Plan(deck)
  for length in feet { plan.add_board(length * foot) }
  plan
}

// Each cut's number and row, in the cut list's order.
pub fn numbered_rows(plan: Plan) -> List<(Int, Int)> {
  cut_list(plan).flat_map(account => account.cuts().map(cut => (cut.number, Int(cut.span.row))))
}
