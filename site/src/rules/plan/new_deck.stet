// Carrying a plan over to another deck.
part of plan

// The same pile on another deck, with as many of the pieces that `keeps` accepts as still fit.
// It's refused unless every cut piece stays, at the same size.
pub fn Plan.moved_to(self, deck: Deck, keeps: fn(Piece) -> Bool) -> Plan {
  require deck.has_room()
  proved require deck.has_room()
  claim succeeds
    == (keeps_sizes(self, deck) and every piece in @pieces {
      not piece.is_ticked or (keeps(piece) and deck.allows(piece.span))
    })

  claim if succeeds {
    result.deck == deck and result.last_number == @last_number and keeps_cut_pieces(self, result)
  }

  claim if succeeds {
    every id, board in @boards { board.origin == :to_buy or result.boards.get(id) == board }
  }

  // No board or piece appears, and no piece moves or changes its board.
  claim if succeeds {
    every id, board in result.boards { @boards.get(id) == board }
  }

  claim if succeeds {
    every piece in result.pieces { @pieces.has(piece) and keeps(piece) }
  }

  // An accepted piece is only lost if the new deck doesn't allow it, or its board runs out there.
  claim if succeeds {
    every piece in @pieces {
      if keeps(piece) and deck.allows(piece.span) and not result.pieces.has(piece) {
        wood_used(deck, result.pieces, piece.wood()) + deck.measure(piece.span)
          > @boards[piece.board].room(piece.part, deck.kerf)
      }
    }
  }

  if @is_sawing() and deck.kerf != @deck.kerf { fail Refusal.sawing_has_started }

  for at, piece in @pieces {
    invariant every done in @pieces[..at] {
      not done.is_ticked
        or (keeps(done)
          and deck.allows(done.span)
          and deck.size_of(done.span) == @deck.size_of(done.span))
    }

    span = piece.span
    if piece.is_ticked
        and not (keeps(piece) and deck.allows(span) and deck.size_of(span) == @deck.size_of(span)) {
      fail Refusal.already_cut(piece.number)
    }
  }

  // The cut pieces have their wood already, whatever their numbers.
  var moved = @sawn_only(deck)
  for at, piece in @pieces {
    invariant moved.deck == deck and moved.last_number == @last_number
    invariant keeps_cut_pieces(self, moved)
    invariant every id, board in @boards {
      board.origin == :to_buy or moved.boards.get(id) == board
    }

    invariant every id, board in moved.boards { @boards.get(id) == board }
    invariant every kept in moved.pieces {
      @pieces.has(kept) and keeps(kept) and (kept.is_ticked or @pieces[..at].has(kept))
    }

    invariant every done in @pieces[..at] {
      if keeps(done) and deck.allows(done.span) and not moved.pieces.has(done) {
        wood_used(deck, moved.pieces, done.wood()) + deck.measure(done.span)
          > @boards[done.board].room(done.part, deck.kerf)
      }
    }

    if not piece.is_ticked and keeps(piece) {
      moved.put(piece, @boards[piece.board]) catch _ { continue }
    }
  }

  moved
}

// The boards on hand and the cut pieces, on a deck where those stay as they are.
fn Plan.sawn_only(self, deck: Deck) -> Plan {
  proved require deck.has_room() and keeps_sizes(self, deck)
  proved require every piece in @pieces { not piece.is_ticked or deck.allows(piece.span) }
  claim result.deck == deck
    and result.last_number == @last_number
    and keeps_cut_pieces(self, result)
  claim every piece in result.pieces { piece.is_ticked and @pieces.has(piece) }
  claim every id, board in @boards { board.origin == :to_buy or result.boards.get(id) == board }
  claim every id, board in result.boards { @boards.get(id) == board }

  var on_hand = copy @boards
  on_hand.retain((_, board) => board.origin == :on_hand)
  ticked = @pieces.filter(piece => piece.is_ticked)
  prove every wood: WoodId {
    wood_used(deck, ticked, wood) <= wood_used(@deck, @pieces, wood)
  }

  Plan { deck, boards: on_hand, pieces: ticked, last_number: @last_number }
}

// What's been sawn is the same size on this deck, and so are its saw cuts.
pub spec fn keeps_sizes(plan: Plan, deck: Deck) -> Bool {
  (not plan.is_sawing() or deck.kerf == plan.deck.kerf) and every piece in plan.pieces {
    not piece.is_ticked
      or (deck.measure(piece.span) == plan.deck.measure(piece.span)
        and deck.row_width(piece.span.row) == plan.deck.row_width(piece.span.row))
  }
}
