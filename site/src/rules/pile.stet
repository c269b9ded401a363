// The wood that's left to pick from.
import ./lumber { Board, BoardId, BoardLength, WoodId }
import ./plan { Plan, wood_in }

pub data Stock { wood: WoodId, length: Int, is_offcut: Bool }

// The whole boards and the offcuts, longest first.
pub fn pile(plan: Plan) -> List<Stock> {
  // Wood is in the pile once if any of it is left, and never twice.
  claim every wood: WoodId {
    result.count(stock => stock.wood == wood) == if plan.leftover(wood) > 0 { 1 } else { 0 }
  }

  claim every wood: WoodId {
    wood_in(plan, :pile(wood)) == 0 or any stock in result {
      stock.wood == wood and stock.length == wood_in(plan, :pile(wood))
    }
  }

  claim result.all_distinct(stock => stock.wood)
  claim every stock in result { stock.length == plan.leftover(stock.wood) }
  claim every stock in result { stock.is_offcut == plan.is_in_use(stock.wood.board) }

  var found = List<Stock>()
  for wood in every_wood(plan) {
    length = plan.leftover(wood)
    if length > 0 {
      found.push(Stock { wood, length, is_offcut: plan.is_in_use(wood.board) })
    }
  }

  found.sort_by(stock => (-stock.length, stock.wood.board, stock.wood.part))
  found
}

fn every_wood(plan: Plan) -> Set<WoodId> {
  claim every wood: WoodId { result.has(wood) or wood_in(plan, :pile(wood)) == 0 }

  var found = Set<WoodId>()
  for id, board in plan.boards {
    invariant every wood: WoodId {
      _rest.has(wood.board) or found.has(wood) or not has_wood(plan, wood)
    }

    spec before = found
    for part in 0..=board.taken_up.size {
      invariant every wood: WoodId {
        if before.has(wood) or (wood.board == id and wood.part < part) { found.has(wood) }
      }

      found.add(WoodId { board: id, part })
    }
  }

  found
}

spec fn has_wood(plan: Plan, wood: WoodId) -> Bool {
  plan.boards.has(wood.board) and plan.boards[wood.board].has_part(wood.part)
}

// The boards on hand of one length, and those of them that aren't in use.
pub data Bundle { length: BoardLength, count: Int = 0, unused: List<BoardId> = [] }

spec fn lists_whole_boards(bundle: Bundle, plan: Plan) -> Bool {
  every id in bundle.unused {
    plan.boards.get(id) == Board { length: bundle.length, origin: :on_hand }
      and not plan.is_in_use(id)
  }
}

pub fn bundles(plan: Plan) -> List<Bundle> {
  // So "One fewer" takes away a whole board on hand, of the length that it's beside.
  claim every bundle in result { lists_whole_boards(bundle, plan) }

  var by_length = Map<Int, Bundle>()
  for id, board in plan.boards {
    invariant every length, bundle in by_length {
      bundle.length == length and lists_whole_boards(bundle, plan)
    }

    if board.origin == :to_buy { continue }
    edit bundle = by_length.get_or_insert(board.length, Bundle { length: board.length })
    bundle.count += 1
    if not plan.is_in_use(id) { bundle.unused.push(id) }
  }

  by_length.values().sorted_by(bundle => -bundle.length)
}
