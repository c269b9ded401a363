// The wood that's left to pick from.
import ./plan { BoardId, BoardLength, Plan }

pub data Stock { board: BoardId, length: Int, is_offcut: Bool }

// The whole boards and the offcuts, longest first.
pub fn pile(plan: Plan) -> List<Stock> {
  // A board is in the pile once if any of it is left, and never twice.
  claim every id: BoardId {
    result.count(stock => stock.board == id) == if plan.leftover(id) > 0 { 1 } else { 0 }
  }

  claim every stock in result { stock.length == plan.leftover(stock.board) }

  var found = List<Stock>()
  for id, _ in plan.boards {
    length = plan.leftover(id)
    if length > 0 {
      found.push(Stock { board: id, length, is_offcut: plan.is_cut(id) })
    }
  }

  found.sort_by(stock => (-stock.length, stock.board))
  found
}

// The boards on hand of one length, and those of them that nothing is cut from.
pub data Bundle { length: BoardLength, count: Int = 0, unused: List<BoardId> = [] }

pub fn bundles(plan: Plan) -> List<Bundle> {
  var by_length = Map<Int, Bundle>()
  for id, board in plan.boards {
    if board.origin == :to_buy { continue }
    edit bundle = by_length.get_or_insert(board.length, Bundle { length: board.length })
    bundle.count += 1
    if not plan.is_cut(id) { bundle.unused.push(id) }
  }

  by_length.values().sorted_by(bundle => -bundle.length)
}
