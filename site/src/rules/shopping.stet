// What has to be bought for the pieces that are laid.
import ./lumber { Board, BoardId, BoardLength }
import ./plan { Plan }
import ./store { Offer, Usd, sells }

// The new boards of one length. A plan from a file may have a length that the store has no price
// for.
pub data Line { length: BoardLength, boards: List<BoardId>, price: Usd?, is_sold: Bool }

pub fn Line.cost(self) -> Usd { (@price else 0) * @boards.size }

spec fn ascends(numbers: [Int]) -> Bool {
  every later in 0..numbers.size {
    every earlier in 0..later { numbers[earlier] < numbers[later] }
  }
}

spec fn count_to_buy(plan: Plan, length: Int) -> Int {
  plan.boards.values().count(board => board.origin == :to_buy and board.length == length)
}

spec fn price_of(offers: [Offer], length: Int) -> Usd? {
  offers.first_where(offer => offer.length == length)?.price
}

pub spec fn cents_for(offers: [Offer], length: Int) -> Int {
  (price_of(offers, length) else 0).units
}

// A line for each length, shortest first.
pub fn list(plan: Plan, offers: [Offer]) -> List<Line> {
  // Every board to buy is listed under its length, and no other board is.
  claim every id, board in plan.boards {
    board.origin == :on_hand
      or result.any(line => line.length == board.length and line.boards.has(id))
  }

  claim every line in result {
    every id in line.boards {
      plan.boards.get(id) == Board { length: line.length, origin: :to_buy }
    }
  }

  // Nothing is listed twice.
  claim ascends(result.map(line => Int(line.length)))
  claim every line in result {
    not line.boards.is_empty() and line.boards.all_distinct(id => id)
  }

  // So the quantities are the boards to buy, and each of those is paid for once.
  claim every line in result { line.boards.size == count_to_buy(plan, line.length) }
  claim every line in result { line.price == price_of(offers, line.length) }
  claim every line in result { line.is_sold == sells(offers, line.length) }

  lengths_to_buy(plan).map(length => Line {
    length,
    boards: boards_to_buy(plan, length),
    price: offers.first_where(offer => offer.length == length)?.price,
    is_sold: offers.any(offer => offer.length == length and offer.is_sold),
  })
}

pub fn total(lines: [Line]) -> Usd {
  claim result.units == lines.sum(line => (line.price else 0).units * line.boards.size)

  lines.sum(line => line.cost())
}

// What the till would come to, if the boards to buy were rung up one at a time.
pub spec fn cents_to_pay(plan: Plan, offers: [Offer]) -> Int {
  plan.boards.values()
    .sum(board => if board.origin == :to_buy { cents_for(offers, board.length) } else { 0 })
}

pub proof fn each_board_is_paid_for_once(plan: Plan, offers: [Offer]) {
  claim total(list(plan, offers)).units == cents_to_pay(plan, offers)

  lines_add_up(plan, offers, list(plan, offers))
}

// The price of a board, if it's to be bought and its length has a line.
spec fn charge(board: Board, lines: [Line], offers: [Offer]) -> Int {
  is_listed = board.origin == :to_buy and lines.any(line => line.length == board.length)
  if is_listed { cents_for(offers, board.length) } else { 0 }
}

proof fn lines_add_up(plan: Plan, offers: [Offer], lines: [Line]) {
  require ascends(lines.map(line => Int(line.length)))
  require every line in lines {
    line.boards.size == count_to_buy(plan, line.length)
      and line.price == price_of(offers, line.length)
  }

  claim lines.sum(line => (line.price else 0).units * line.boards.size)
    == plan.boards.values().sum(board => charge(board, lines, offers))

  last = lines.last() else return
  (earlier, boards) = (lines[..lines.size - 1], plan.boards.values())
  lines_add_up(plan, offers, earlier)

  prove every board in boards {
    charge(board, lines, offers) == charge(board, earlier, offers) + charge(board, [last], offers)
  }

  prove boards.sum(board => charge(board, lines, offers))
    == boards.sum(board => charge(board, earlier, offers))
      + boards.sum(board => charge(board, [last], offers))
  sum_scaled(
    boards,
    cents_for(offers, last.length),
    board => Int(board.origin == :to_buy and board.length == last.length),
    board => charge(board, [last], offers),
  )
  prove boards.sum(board => charge(board, [last], offers))
    == cents_for(offers, last.length) * count_to_buy(plan, last.length)
}

fn lengths_to_buy(plan: Plan) -> List<BoardLength> {
  claim every _, board in plan.boards { board.origin == :on_hand or result.has(board.length) }
  claim every length in result { count_to_buy(plan, length) > 0 }
  claim ascends(result.map(length => Int(length)))

  new_boards = plan.boards.values().filter(board => board.origin == :to_buy)
  Set.of(new_boards.map(board => board.length)).keys().sorted()
}

fn boards_to_buy(plan: Plan, length: BoardLength) -> List<BoardId> {
  claim every id: BoardId {
    result.has(id) == (plan.boards.get(id) == Board { length, origin: :to_buy })
  }

  claim result.all_distinct(id => id) and result.size == count_to_buy(plan, length)

  plan.boards
    .filter((_, board) => board.origin == :to_buy and board.length == length)
    .keys()
    .sorted()
}

// Two screws hold a piece to each joist that it rests on.
pub fn screw_count(plan: Plan) -> Int { plan.pieces.sum(piece => 2 * piece.span.joist_count()) }
