// What has to be bought for the pieces that are laid.
import ./plan { Board, BoardId, BoardLength, Plan }
import ./store { Offer, Usd }

// The new boards of one length. A plan from a file may have a length that the store has no price
// for.
pub data Line { length: BoardLength, boards: List<BoardId>, price: Usd? }

pub fn Line.cost(self) -> Usd { (@price else 0) * @boards.size }

// A line for each length, shortest first.
pub fn list(plan: Plan, offers: [Offer]) -> List<Line> {
  // Every board to buy is listed under its length, and no other board is.
  claim every id, board in plan.boards {
    board.origin == :on_hand
      or result.any(line => line.length == board.length and line.boards.has(id))
  }

  claim every line in result {
    every id in line.boards {
      plan.boards.get(id) == Board { length: line.length, origin: :to_buy }
    }
  }

  lengths_to_buy(plan).map(length => Line {
    length,
    boards: boards_to_buy(plan, length),
    price: offers.first_where(offer => offer.length == length)?.price,
  })
}

fn lengths_to_buy(plan: Plan) -> List<BoardLength> {
  claim every _, board in plan.boards { board.origin == :on_hand or result.has(board.length) }

  new_boards = plan.boards.values().filter(board => board.origin == :to_buy)
  Set.of(new_boards.map(board => board.length)).keys().sorted()
}

fn boards_to_buy(plan: Plan, length: BoardLength) -> List<BoardId> {
  claim every id: BoardId {
    result.has(id) == (plan.boards.get(id) == Board { length, origin: :to_buy })
  }

  plan.boards
    .filter((_, board) => board.origin == :to_buy and board.length == length)
    .keys()
    .sorted()
}

// Two screws hold a piece to each joist that it rests on.
pub fn screw_count(plan: Plan) -> Int { plan.pieces.sum(piece => 2 * piece.span.joist_count()) }
