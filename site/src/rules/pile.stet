// The wood that's left to pick from.
import ./plan { BoardId, Plan }

pub data Stock { board: BoardId, length: Int, is_offcut: Bool }

// The whole boards and the offcuts, longest first.
pub fn pile(plan: Plan) -> List<Stock> {
  // A board is in the pile once if any of it is left, and never twice.
  claim every id: BoardId {
    result.count(stock => stock.board == id) == if plan.leftover(id) > 0 { 1 } else { 0 }
  }

  claim every stock in result { stock.length == plan.leftover(stock.board) }

  var found = List<Stock>()
  for id, _ in plan.boards {
    length = plan.leftover(id)
    if length > 0 {
      found.push(Stock { board: id, length, is_offcut: plan.is_cut(id) })
    }
  }

  found.sort_by(stock => (-stock.length, stock.board))
  found
}
