// The job that a first visit shows: a deck that's partly laid, with one joint to put right.
import ./deck { Deck, Joist, Span }
import ./lengths { foot }
import ./lumber { BoardId, WoodId }
import ./plan { Plan }
import ./project { Project }
import ./store { usual_offers }

// How many boards there are of each length in feet.
const boards_on_hand = [(8, 16), (5, 14), (12, 12), (6, 10), (10, 8)]

// For each row, the joist at which each piece ends, and the board that it's cut from.
const rows_laid: List<List<(Joist, BoardId)>> = [
  [(12, 0), (18, 31)],
  [(9, 13), (18, 14)],
  [(4, 1), (14, 8), (18, 1)],
  [(6, 32), (18, 2)],
  [(9, 15), (18, 16)],
  [(3, 1), (12, 17), (18, 33)],
  [(12, 3), (18, 34)],
  [(7, 25), (16, 18), (18, 4)],
  [(5, 4), (14, 19)],
]

pub fn project() -> Project { Project { plan: partly_laid(), offers: usual_offers() } }

fn partly_laid() -> Plan {
  var example = Plan(Deck {})
  for (count, feet) in boards_on_hand {
    for _ in 0..count { example.add_board(feet * foot) }
  }

  for row, pieces in rows_laid {
    var from: Joist = 0
    for (to, board) in pieces {
      example.lay(Span { row, from, to }, :pile(WoodId { board })) catch _ {
        panic("the example breaks a rule")
      }

      from = to
    }
  }

  example
}
