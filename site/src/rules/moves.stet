// Moves a joint to another joist, by recutting the pieces that meet there.
import ./deck { Joist, Row, Span }
import ./joints { Flag }
import ./pile { pile }
import ./plan { BoardId, Plan, Refusal, Source }
import ./store { Offer }
import ./stretches

// The plan after a move. `new_board` is there if the piece that grew had to take another board.
pub data Move { plan: Plan, row: Row, to: Joist, new_board: BoardId? = none }

pub fn with_end_moved(span: Span, joist: Joist, to: Joist) -> Span {
  if span.from == joist { Span { ..span, from: to } } else { Span { ..span, to } }
}

// A board is only bought if nothing in the pile will do, and so never if there are no `offers`.
pub fn move_joint(plan: Plan, row: Row, joist: Joist, to: Joist, offers: [Offer] = []) -> Move {
  spans = plan.pieces.map(piece => piece.span).filter(span => span.row == row)
  on_left = spans.first_where(span => span.to == joist)
  on_right = spans.first_where(span => span.from == joist)
  (shrinking, growing) = if to < joist { (on_left, on_right) } else { (on_right, on_left) }

  // One piece has to shrink before there's room for the other to grow.
  var move = Move { plan, row, to }
  if shrinking is some(span) {
    move.plan = move.plan.recut(span, with_end_moved(span, joist, to))
  }

  if growing is some(span) { move.lengthen(span, with_end_moved(span, joist, to), offers) }
  move
}

fn Move.lengthen(edit self, span: Span, longer: Span, offers: [Offer]) {
  @plan = @plan.recut(span, longer) catch :too_short {
    @plan.remove(span)
    source = wood_for(@plan, @plan.deck.measure(longer), offers) else fail Refusal.too_short
    @new_board = @plan.lay(longer, source)
    return
  }
}

fn wood_for(plan: Plan, length: Int, offers: [Offer]) -> Source? {
  long_enough = pile(plan).filter(stock => stock.length >= length)
  if long_enough.min_by(stock => stock.length) is some(shortest) { return :pile(shortest.board) }
  :store((try store.cheapest(offers, length)).length)
}

// The shortest move of either of a flag's joints that takes it clear of every neighbor. Any move
// that needs no new board comes first.
pub fn stagger(plan: Plan, flag: Flag, offers: [Offer]) -> Move? {
  nearest_clear_move(plan, flag, []) else nearest_clear_move(plan, flag, offers)
}

fn nearest_clear_move(plan: Plan, flag: Flag, offers: [Offer]) -> Move? {
  for distance in 1..plan.deck.last_joist() {
    for (row, joist) in [(flag.row + 1, flag.next_joist), (Int(flag.row), flag.joist)] {
      for to in [joist - distance, joist + distance] {
        if move_clear(plan, row, joist, to, offers) is some(move) { return move }
      }
    }
  }

  none
}

fn move_clear(plan: Plan, row: Row, joist: Joist, to: Int, offers: [Offer]) -> Move? {
  if not (0 < to < plan.deck.last_joist()) or joints.would_be_flagged(plan, row, to) { return none }
  move = move_joint(plan, row, joist, to, offers) catch _ { return none }
  leaves_stub = stretches.in_row(move.plan, row).any(stretch => not plan.deck.allows(stretch.span))
  if leaves_stub { none } else { move }
}
