// Laying, removing and changing the pieces that haven't been cut.
part of plan

// Covers a span with one piece, and returns the wood that it's cut from.
pub fn Plan.lay(edit self, span: Span, source: Source) -> ignorable WoodId {
  claim succeeds
    == old (@deck.allows(span) and @is_bare(span) and @deck.measure(span) <= @length_of(source))

  claim if fails { identical(self, old self) }

  // Once sawing has started, its number is the next above all that have been used.
  claim if succeeds {
    @last_number == old (if @is_sawing() { @last_number + 1 } else { 0 })
  }

  claim if succeeds {
    @pieces
      == old @pieces
        + [Piece { span, board: result.board, part: result.part, number: @last_number }]
  }

  claim if succeeds { takes_from(source, result, old self, self) }

  // The wood loses the piece and a saw cut.
  claim if succeeds {
    wood_in(self, :pile(result))
      == max(0, wood_in(old self, source) - @deck.measure(span) - @deck.kerf)
  }

  @lay_numbered(span, source, if @is_sawing() { @last_number + 1 } else { 0 })
}

// Removes the piece that covers a span, unless it's been cut. Any pieces that come from its offcut
// stay where they are, and the board's one offcut grows.
pub fn Plan.remove(edit self, span: Span) -> ignorable Piece {
  claim succeeds == (old @pieces).any(piece => piece.span == span and not piece.is_ticked)
  claim if fails { identical(self, old self) }
  claim if succeeds { (old @pieces).has(result) and result.span == span }
  claim if succeeds { @pieces.size == old @pieces.size - 1 and @is_bare(span) }
  claim every piece in old @pieces { piece.span == span or @pieces.has(piece) }
  claim every piece in @pieces { (old @pieces).has(piece) }
  claim @last_number == old @last_number
    and if succeeds { @is_free(result.number) and not result.is_ticked }

  // Its own wood gets back the piece and one saw cut, and no other wood gets anything.
  claim if succeeds {
    every wood: WoodId {
      old wood_used(@deck, @pieces, wood) - wood_used(@deck, @pieces, wood)
        == if wood == result.wood() { @deck.measure(span) + @deck.kerf } else { 0 }
    }
  }

  // No board appears or changes its length, and none that's on hand is lost.
  claim every id, board in @boards { (old @boards).get(id) == board }
  claim every id, board in old @boards { board.origin == :to_buy or @boards.has(id) }
  claim if succeeds {
    every id: BoardId {
      id == result.board or @boards.get(id) == (old @boards).get(id)
    }
  }

  position = @pieces.find_where(piece => piece.span == span) else fail Refusal.not_there
  if @pieces[position].is_ticked { fail Refusal.already_cut(@pieces[position].number) }

  removed = @pieces.remove(position)
  is_needed = @pieces.any(piece => piece.board == removed.board)
  if @boards[removed.board].origin == :to_buy and not is_needed {
    _ = @boards.swap_remove(removed.board)
  }

  removed
}

// Cuts the piece that covers a span from other wood, to cover `new_span` under the same number.
pub fn Plan.swap(edit self, span: Span, new_span: Span, source: Source) -> ignorable WoodId {
  spec is_other_wood = every was in old @pieces { was.span != span or source != :pile(was.wood()) }
  claim if is_other_wood {
    succeeds
      == old (@pieces.any(was => was.span == span and not was.is_ticked)
        and @deck.allows(new_span)
        and (every other in @pieces { other.span == span or not other.span.overlaps(new_span) })
        and @deck.measure(new_span) <= wood_in(self, source))
  }

  claim if is_other_wood and succeeds {
    wood_in(self, :pile(result))
      == max(0, wood_in(old self, source) - @deck.measure(new_span) - @deck.kerf)
  }

  // No other piece changes, and the only board that can be new is the one that's bought.
  claim keeps_deck_and_pile(old self, self) and @last_number == old @last_number
  claim if succeeds { @pieces.size == old @pieces.size }
  claim every other in old @pieces {
    other.span == span
      or (@pieces.has(other) and @boards.get(other.board) == (old @boards).get(other.board))
  }

  claim every other in @pieces {
    other.span == new_span or ((old @pieces).has(other) and (fails or other.span != span))
  }

  claim if succeeds {
    every id, board in @boards {
      (old @boards).get(id) == board or (id == result.board and source == :store(board.length))
    }
  }

  claim if succeeds {
    any was in old @pieces {
      was.span == span and not was.is_ticked and @pieces.has(Piece {
        span: new_span,
        board: result.board,
        part: result.part,
        number: was.number,
      })
    }
  }

  spec before = self
  removed = @remove(span)
  prove if is_other_wood { wood_in(self, source) == wood_in(before, source) }
  prove every other in @pieces { @boards.get(other.board) == before.boards.get(other.board) }
  @lay_numbered(new_span, source, removed.number)
}

// The plan with one piece made longer or shorter, and still cut from the same board.
pub fn Plan.with_new_span(self, span: Span, new_span: Span) -> Plan {
  claim succeeds == any piece in @pieces {
    piece.span == span
      and not piece.is_ticked
      and @deck.allows(new_span)
      and (every other in @pieces { other.span == span or not other.span.overlaps(new_span) })
      and wood_used(@deck, @pieces, piece.wood()) - @deck.measure(span) + @deck.measure(new_span)
        <= @room(piece.wood()) + @deck.kerf
  }

  // If the piece isn't cut and there's a place for it, only its wood can be lacking.
  claim if @pieces.any(piece => piece.span == span and not piece.is_ticked)
      and @deck.allows(new_span)
      and (every other in @pieces { other.span == span or not other.span.overlaps(new_span) }) {
    succeeds or fails :too_short
  }

  // Nothing changes but that piece's span.
  claim if succeeds { result.deck == @deck and result.pieces.size == @pieces.size }
  claim if succeeds {
    result.last_number == @last_number and keeps_cut_pieces(self, result)
  }

  claim if succeeds {
    every id: BoardId { result.boards.get(id) == @boards.get(id) }
  }

  claim if succeeds {
    every piece in @pieces {
      result.pieces.has(if piece.span == span { Piece { ..piece, span: new_span } } else { piece })
    }
  }

  claim if succeeds {
    every piece in result.pieces {
      piece.span == new_span or (piece.span != span and @pieces.has(piece))
    }
  }

  // A piece that shrinks takes no more from any board.
  claim if succeeds and @deck.measure(new_span) <= @deck.measure(span) {
    every wood: WoodId {
      wood_used(@deck, result.pieces, wood) <= wood_used(@deck, @pieces, wood)
    }
  }

  var changed = copy self
  piece = changed.remove(span)
  changed.put(Piece { ..piece, span: new_span }, @boards[piece.board])
  changed
}

fn Plan.lay_numbered(edit self, span: Span, source: Source, number: Size) -> WoodId {
  proved require @is_free(number)
  claim succeeds
    == old (@deck.allows(span) and @is_bare(span) and @deck.measure(span) <= wood_in(self, source))
  claim if fails { identical(self, old self) }
  claim if succeeds {
    gains(Piece { span, board: result.board, part: result.part, number }, old self, self)
  }

  claim if succeeds { takes_from(source, result, old self, self) }
  claim if succeeds {
    wood_in(self, :pile(result))
      == max(0, wood_in(old self, source) - @deck.measure(span) - @deck.kerf)
  }

  (wood, board) = match source {
    :pile(picked) => (picked, @boards.get(picked.board) else fail Refusal.not_there)
    :store(length) => (WoodId { board: @unused_id() }, Board { length, origin: :to_buy })
  }

  @put(Piece { span, board: wood.board, part: wood.part, number }, board)
  wood
}

// Adds a piece, and `board` as its board if the plan doesn't have that yet. Each board's pieces are
// kept in the order of their numbers.
fn Plan.put(edit self, piece: Piece, board: Board) {
  proved require @is_free(piece.number) and not piece.is_ticked
  proved require @boards.has(piece.board) or (piece.part == 0 and not board.has_mistakes())
  claim succeeds
    == old (@deck.allows(piece.span)
      and @is_bare(piece.span)
      and @deck.measure(piece.span)
        <= if @boards.has(piece.board) { wood_in(self, :pile(piece.wood())) } else { board.length })

  claim if fails { identical(self, old self) }
  claim if succeeds { gains(piece, old self, self) }
  claim if succeeds {
    every wood: WoodId {
      wood_used(@deck, @pieces, wood) - old wood_used(@deck, @pieces, wood)
        == if wood == piece.wood() { @deck.measure(piece.span) + @deck.kerf } else { 0 }
    }
  }

  claim if (old @boards).has(piece.board) { identical(@boards, old @boards) }
  claim if succeeds and not (old @boards).has(piece.board) {
    @boards.get(piece.board) == board and @boards.size == old @boards.size + 1
  }

  claim every id: BoardId {
    id == piece.board or @boards.get(id) == (old @boards).get(id)
  }

  available = if @boards.has(piece.board) { @leftover(piece.wood()) } else { board.length }

  if not @deck.has(piece.span) { fail Refusal.off_the_deck }
  if not @deck.allows(piece.span) { fail Refusal.too_few_joists }
  if not @is_bare(piece.span) { fail Refusal.already_covered }
  if @deck.measure(piece.span) > available { fail Refusal.too_short }

  if not @boards.has(piece.board) { @boards[piece.board] = board }
  next = @pieces.find_where(other => other.board == piece.board and other.number > piece.number)
  @pieces.insert(next else @pieces.size, piece)
  @last_number = max(@last_number, piece.number)
}

// The boards stay as they were, but for a new one if it's bought.
spec fn takes_from(source: Source, wood: WoodId, before: Plan, after: Plan) -> Bool {
  (every id, board in before.boards { after.boards.get(id) == board })
    and (every id, _ in after.boards {
      before.boards.has(id) != (id == wood.board and source is :store(_))
    })
    and match source {
      :pile(picked) => wood == picked and after.boards.size == before.boards.size
      :store(length) => after.boards.get(wood.board) == Board { length, origin: :to_buy }
        and wood.part == 0
        and after.boards.size == before.boards.size + 1
    }
}

spec fn Plan.is_free(self, number: Int) -> Bool {
  if @is_sawing() {
    number > 0 and every piece in @pieces { piece.number != number }
  } else {
    number == 0
  }
}

// There's one more piece, which goes last unless it's keeping an earlier number.
spec fn gains(piece: Piece, before: Plan, after: Plan) -> Bool {
  after.pieces.size == before.pieces.size + 1
    and after.pieces.has(piece)
    and (every other in before.pieces { after.pieces.has(other) })
    and (every other in after.pieces { other == piece or before.pieces.has(other) })
    and (piece.number < before.last_number or after.pieces == before.pieces + [piece])
    and after.last_number == max(before.last_number, piece.number)
}
