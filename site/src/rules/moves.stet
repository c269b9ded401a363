// Moves a joint to another joist, by changing the spans of the pieces that meet there.
import ./deck { Joist, Row, Span }
import ./joints { Flag }
import ./lumber { BoardId, WoodId }
import ./pile { pile }
import ./plan { Piece, Plan, Refusal, Source, keeps_deck_and_pile, wood_in, wood_used }
import ./store { Offer }
import ./stretches

// The plan after a move. `new_wood` is there if the piece that grew had to take other wood.
pub data Move { plan: Plan, row: Row, to: Joist, new_wood: WoodId? = none }

pub fn with_end_moved(span: Span, joist: Joist, to: Joist) -> Span {
  if span.from == joist { Span { ..span, from: to } } else { Span { ..span, to } }
}

spec fn ends_on(span: Span, row: Row, joist: Joist) -> Bool {
  span.row == row and (span.from == joist or span.to == joist)
}

// The pieces that ended on `joist` now end on the move's joist, with their far ends where they
// were and the same numbers, and none of them had been cut. Every other piece is as it was, and
// comes from the same board.
spec fn moves_only(joist: Joist, plan: Plan, move: Move) -> Bool {
  keeps_deck_and_pile(plan, move.plan)
    and move.plan.pieces.size == plan.pieces.size
    and move.plan.last_number == plan.last_number
    and every piece in plan.pieces {
      if ends_on(piece.span, move.row, joist) {
        not piece.is_ticked and any now in move.plan.pieces {
          now.span == with_end_moved(piece.span, joist, move.to)
            and now.number == piece.number
            and (now.wood() == piece.wood() or move.new_wood == now.wood())
        }
      } else {
        move.plan.pieces.has(piece)
          and move.plan.boards.get(piece.board) == plan.boards.get(piece.board)
      }
    }
}

// The only board that can be new is the one that the move reports, and the store sells it.
spec fn buys_only_from(offers: [Offer], plan: Plan, move: Move) -> Bool {
  every id, board in move.plan.boards {
    plan.boards.get(id) == board
      or (move.new_wood?.board == id and store.sells(offers, board.length))
  }
}

// The piece's own wood has enough to spare, or other wood in the pile would give all of it.
spec fn has_wood_for(plan: Plan, piece: Piece, new_span: Span) -> Bool {
  growth = plan.deck.measure(new_span) - plan.deck.measure(piece.span)

  wood_used(plan.deck, plan.pieces, piece.wood()) + growth
      <= plan.room(piece.wood()) + plan.deck.kerf
    or any id: WoodId { wood_in(plan, :pile(id)) >= plan.deck.measure(new_span) }
}

// The pieces that meet at the joint aren't cut, would still be allowed, run into no other, and have
// the wood.
spec fn can_move(plan: Plan, row: Row, joist: Joist, to: Joist) -> Bool {
  every piece in plan.pieces {
    if ends_on(piece.span, row, joist) {
      moved = with_end_moved(piece.span, joist, to)
      not piece.is_ticked
        and plan.deck.allows(moved)
        and has_wood_for(plan, piece, moved)
        and every other in plan.pieces {
          ends_on(other.span, row, joist) or not other.span.overlaps(moved)
        }
    }
  }
}

// A cut piece that ends at a joint, which then can't move.
pub fn cut_piece_at(plan: Plan, row: Row, joist: Joist) -> Piece? {
  plan.pieces.first_where(piece => {
    piece.is_ticked
      and piece.span.row == row
      and (piece.span.from == joist or piece.span.to == joist)
  })
}

// A board is only bought if nothing in the pile will do, and so never if there are no `offers`.
pub fn move_joint(plan: Plan, row: Row, joist: Joist, to: Joist, offers: [Offer] = []) -> Move {
  claim if can_move(plan, row, joist, to) { succeeds }
  claim if succeeds {
    result.row == row and result.to == to and moves_only(joist, plan, result)
  }

  claim if succeeds { buys_only_from(offers, plan, result) }
  claim if succeeds {
    every piece in result.plan.pieces {
      any was in plan.pieces {
        piece.span
          == if ends_on(was.span, row, joist) {
            with_end_moved(was.span, joist, to)
          } else {
            was.span
          }
      }
    }
  }

  if cut_piece_at(plan, row, joist) is some(piece) { fail Refusal.already_cut(piece.number) }

  spans = plan.pieces.map(piece => piece.span).filter(span => span.row == row)
  on_left = spans.first_where(span => span.to == joist)
  on_right = spans.first_where(span => span.from == joist)
  (shrinking, growing) = if to < joist { (on_left, on_right) } else { (on_right, on_left) }

  // Since pieces don't overlap, no other one ends on this joist.
  prove every piece in plan.pieces {
    ends_on(piece.span, row, joist) == (on_left == piece.span or on_right == piece.span)
  }

  // One piece has to shrink before there's room for the other to grow.
  var move = Move { plan, row, to }
  if shrinking is some(span) {
    move.plan = move.plan.with_new_span(span, with_end_moved(span, joist, to))
  }

  prove keeps_deck_and_pile(plan, move.plan)
  prove every piece in plan.pieces { shrinking == piece.span or move.plan.pieces.has(piece) }

  if growing is some(span) {
    longer = with_end_moved(span, joist, to)
    prove if can_move(plan, row, joist, to) { can_grow(move.plan, span, longer) } by {
      if can_move(plan, row, joist, to) {
        prove any piece in plan.pieces {
          piece.span == span and move.plan.pieces.has(piece) and has_wood_for(plan, piece, longer)
        }

        wood_is_still_there(plan, move.plan, longer)
      }
    }

    move.lengthen(span, longer, offers)
  }

  move
}

spec fn can_grow(plan: Plan, span: Span, longer: Span) -> Bool {
  plan.deck.allows(longer)
    and (every other in plan.pieces { other.span == span or not other.span.overlaps(longer) })
    and any piece in plan.pieces {
      piece.span == span and not piece.is_ticked and has_wood_for(plan, piece, longer)
    }
}

// The piece that shrinks takes no wood away from the one that grows.
proof fn wood_is_still_there(before: Plan, after: Plan, longer: Span) {
  require after.deck == before.deck
  require every id: BoardId { after.boards.get(id) == before.boards.get(id) }
  require every id: WoodId {
    wood_used(before.deck, after.pieces, id) <= wood_used(before.deck, before.pieces, id)
  }

  claim every piece in before.pieces {
    if has_wood_for(before, piece, longer) { has_wood_for(after, piece, longer) }
  }
}

fn Move.lengthen(edit self, span: Span, longer: Span, offers: [Offer]) {
  claim @row == old @row and @to == old @to and @plan.last_number == old @plan.last_number
  claim if old can_grow(@plan, span, longer) { succeeds }
  claim if succeeds {
    keeps_deck_and_pile(old @plan, @plan) and @plan.pieces.size == old @plan.pieces.size
  }

  claim if succeeds { buys_only_from(offers, old @plan, self) }
  claim if succeeds {
    every piece in old @plan.pieces {
      if piece.span == span {
        any now in @plan.pieces {
          now.span == longer
            and now.number == piece.number
            and (now.wood() == piece.wood() or @new_wood == now.wood())
        }
      } else {
        @plan.pieces.has(piece)
          and @plan.boards.get(piece.board) == (old @plan.boards).get(piece.board)
      }
    }
  }

  claim if succeeds {
    every piece in @plan.pieces {
      piece.span == longer or (piece.span != span and (old @plan.pieces).has(piece))
    }
  }

  @plan = @plan.with_new_span(span, longer) catch :too_short {
    // Its own wood has run out, so if there's any for it, that's other wood.
    source = find_wood(@plan, @plan.deck.measure(longer), offers) else fail Refusal.too_short
    @new_wood = @plan.swap(span, longer, source)
    return
  }
}

fn find_wood(plan: Plan, length: Int, offers: [Offer]) -> Source? {
  claim if result is some(source) { plan.length_of(source) >= length }
  claim if result is some(:store(bought)) { store.sells(offers, bought) }
  claim if result is none and length > 0 {
    every id: WoodId { wood_in(plan, :pile(id)) < length }
  }

  // It's the shortest wood in the pile that will do, if there is any.
  claim every id: WoodId {
    if plan.leftover(id) >= length > 0 {
      result is some(:pile(picked)) and plan.leftover(picked) <= plan.leftover(id)
    }
  }

  long_enough = pile(plan).filter(stock => stock.length >= length)
  if long_enough.min_by(stock => stock.length) is some(shortest) { return :pile(shortest.wood) }
  :store((try store.cheapest(offers, length)).length)
}

spec fn adds_no_stub(before: Plan, after: Plan) -> Bool {
  every span: Span {
    if stretches.is_stub(after, span) { stretches.is_stub(before, span) }
  }
}

// The move takes one of the flag's two joints, and leaves neither that flag nor any new one. Nor
// does it make a gap that's too short to cover.
spec fn clears(flag: Flag, plan: Plan, move: Move) -> Bool {
  ((move.row == flag.row and moves_only(flag.joist, plan, move))
      or (move.row == flag.row + 1 and moves_only(flag.next_joist, plan, move)))
    and not joints.is_too_close(move.plan, flag)
    and not joints.has_new_flag(plan, move.plan)
    and adds_no_stub(plan, move.plan)
}

// The shortest move of either of a flag's joints that takes it clear of every neighbor. Any move
// that needs no new board comes first.
pub fn stagger(plan: Plan, flag: Flag, offers: [Offer]) -> Move? {
  claim if result is some(move) {
    clears(flag, plan, move) and buys_only_from(offers, plan, move)
  }

  nearest_clear_move(plan, flag, []) else nearest_clear_move(plan, flag, offers)
}

fn nearest_clear_move(plan: Plan, flag: Flag, offers: [Offer]) -> Move? {
  claim if result is some(move) {
    clears(flag, plan, move) and buys_only_from(offers, plan, move)
  }

  for distance in 1..plan.deck.last_joist() {
    for (row, joist) in [(flag.row + 1, flag.next_joist), (Int(flag.row), flag.joist)] {
      for to in [joist - distance, joist + distance] {
        if move_clear(plan, row, joist, to, offers) is some(move) { return move }
      }
    }
  }

  none
}

fn move_clear(plan: Plan, row: Row, joist: Joist, to: Int, offers: [Offer]) -> Move? {
  claim if result is some(made) {
    made.row == row and moves_only(joist, plan, made) and buys_only_from(offers, plan, made)
  }

  claim if result is some(made) { not joints.has_new_flag(plan, made.plan) }
  claim if result is some(made) { adds_no_stub(plan, made.plan) }
  claim if result is some(made) and to != joist { not joints.is_joint(made.plan, row, joist) }

  if not (0 < to < plan.deck.last_joist()) or joints.would_be_flagged(plan, row, to) { return none }
  move = move_joint(plan, row, joist, to, offers) catch _ { return none }

  // The only new joint is the moved one, and it has no neighbor close by.
  prove every other_row: Int {
    every other: Joist {
      if joints.is_joint(move.plan, other_row, other) {
        joints.is_joint(plan, other_row, other) or (other_row == row and other == to)
      }
    }
  }

  old_stubs = stretches.stubs(plan)
  if stretches.stubs(move.plan).all(stub => old_stubs.has(stub)) { move } else { none }
}
