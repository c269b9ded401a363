// What has to be bought for the pieces that are laid.
import ./plan { BoardId, BoardLength, Plan }
import ./store { Offer, Usd }

// The new boards of one length. A plan from a file may have a length that the store has no price
// for.
pub data Line { length: BoardLength, boards: List<BoardId>, price: Usd? }

pub fn Line.cost(self) -> Usd { (@price else 0) * @boards.size }

// A line for each length, shortest first.
pub fn list(plan: Plan, offers: [Offer]) -> List<Line> {
  lengths_to_buy(plan).map(length => Line {
    length,
    boards: boards_to_buy(plan, length),
    price: offers.first_where(offer => offer.length == length)?.price,
  })
}

fn lengths_to_buy(plan: Plan) -> List<BoardLength> {
  new_boards = plan.boards.values().filter(board => board.origin == :to_buy)
  Set.of(new_boards.map(board => board.length)).keys().sorted()
}

fn boards_to_buy(plan: Plan, length: BoardLength) -> List<BoardId> {
  plan.boards
    .filter((_, board) => board.origin == :to_buy and board.length == length)
    .keys()
    .sorted()
}

// Two screws hold a piece to each joist that it rests on.
pub fn screw_count(plan: Plan) -> Int { plan.pieces.sum(piece => 2 * piece.span.joist_count()) }
