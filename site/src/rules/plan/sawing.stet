// What really happens at the saw: a piece is ticked as cut, and may then be taken up or spoiled.
part of plan

// Marks a piece as cut. The first tick fixes the numbers that the cut list has given.
pub fn Plan.tick(edit self, span: Span) {
  claim succeeds == (old @pieces).any(piece => piece.span == span)
  claim if fails { identical(self, old self) }

  // Only its tick changes, and each piece has the number that the cut list showed.
  claim if succeeds {
    @pieces.size == old @pieces.size and every at, was in old @pieces {
      @pieces[at] == Piece {
        ..was,
        number: @pieces[at].number,
        is_ticked: was.is_ticked or was.span == span,
      }
        and if old @is_sawing() {
          @pieces[at].number == was.number
        } else {
          any cut in every_cut(old self) {
            cut.span == was.span and cut.number == @pieces[at].number
          }
        }
    }
  }

  // Its board is now on hand, and no other changes.
  claim if succeeds {
    @boards.size == old @boards.size and every id, was in old @boards {
      is_its_board = (old @pieces).any(piece => piece.span == span and piece.board == id)
      @boards.get(id) == if is_its_board { Board { ..was, origin: :on_hand } } else { was }
    }
  }

  position = @pieces.find_where(piece => piece.span == span) else fail Refusal.not_there
  if not @is_sawing() {
    listed = every_cut(self)
    @pieces = @pieces.map(piece => Piece { ..piece, number: number_for(piece.span, listed) })
    @last_number = listed.size
  }

  @pieces[position].is_ticked = true
  @boards[@pieces[position].board].origin = :on_hand
}

// Says that a piece was never cut. Its board stays on hand.
pub fn Plan.untick(edit self, span: Span) {
  claim succeeds == (old @pieces).any(piece => piece.span == span)
  claim identical(@boards, old @boards)

  // Only its tick changes, unless nothing else has been sawn, when the numbers are let go.
  claim @last_number == old @last_number or not has_sawn_wood(@boards, @pieces)
  claim @pieces.size == old @pieces.size and every at, was in old @pieces {
    @pieces[at] == Piece {
      ..was,
      number: if @is_sawing() { was.number } else { 0 },
      is_ticked: was.is_ticked and was.span != span,
    }
  }

  position = @pieces.find_where(piece => piece.span == span) else fail Refusal.not_there
  @pieces[position].is_ticked = false

  if not has_sawn_wood(@boards, @pieces) {
    for edit piece in @pieces { piece.number = 0 }
    @last_number = 0
  }
}

// Puts a cut piece in the pile as a separate offcut, and returns that.
pub fn Plan.take_up(edit self, span: Span) -> ignorable WoodId {
  claim succeeds
    == (not @deck.is_ripped(span.row)
      and (old @pieces).any(piece => piece.span == span and piece.is_ticked))
  claim if fails { identical(self, old self) }
  claim if succeeds {
    any piece in old @pieces {
      piece.span == span and piece.board == result.board and loses_only(piece, old self, self)
    }
  }

  // It's the next part of its board, and has the piece's whole length.
  claim if succeeds {
    result.part == (old @boards)[result.board].taken_up.size + 1
      and result.part == @boards[result.board].taken_up.size
      and @boards[result.board].spoiled == (old @boards)[result.board].spoiled
      and wood_in(self, :pile(result)) == @deck.measure(span)
  }

  position = @find_cut_piece(span)
  if @deck.is_ripped(span.row) { fail Refusal.ripped }

  id = @pieces[position].board
  record_mistake(edit @pieces, position, edit @boards[id].taken_up, @deck)

  offcut = WoodId { board: id, part: @boards[id].taken_up.size }
  prove @boards[id].room(offcut.part, @deck.kerf) == @deck.measure(span)
  prove wood_used(@deck, @pieces, offcut) == 0
  offcut
}

// Writes off a cut piece's wood.
pub fn Plan.spoil(edit self, span: Span) {
  claim succeeds == (old @pieces).any(piece => piece.span == span and piece.is_ticked)
  claim if fails { identical(self, old self) }
  claim if succeeds {
    any piece in old @pieces {
      (was, now) = ((old @boards)[piece.board], @boards[piece.board])
      piece.span == span
        and loses_only(piece, old self, self)
        and now.taken_up == was.taken_up
        and now.spoiled == was.spoiled + [Mistake { part: piece.part, length: @deck.measure(span) }]
    }
  }

  position = @find_cut_piece(span)
  id = @pieces[position].board
  record_mistake(edit @pieces, position, edit @boards[id].spoiled, @deck)
}

// Moves a piece off the deck, and into one of its board's two lists of mistakes. The plan's claims
// don't hold until both are done, so this is given just those fields.
fn record_mistake(
  edit pieces: List<Piece>,
  position: Size,
  edit mistakes: List<Mistake>,
  deck: Deck,
) {
  proved require position < pieces.size
  spec piece = (old pieces)[position]
  spec length = deck.measure(piece.span) + deck.kerf

  // Its wood loses as much room as it no longer needs, so the offcut is the same.
  claim every wood: WoodId {
    wood_used(deck, old pieces, wood) - wood_used(deck, pieces, wood)
      == if wood == piece.wood() { length } else { 0 }
  }

  claim every part: Size {
    wood_lost(mistakes, part, deck.kerf) - wood_lost(old mistakes, part, deck.kerf)
      == if part == piece.part { length } else { 0 }
  }

  removed = pieces.remove(position)
  mistakes.push(Mistake { part: removed.part, length: deck.measure(removed.span) })
}

fn Plan.find_cut_piece(self, span: Span) -> Size {
  @pieces.find_where(piece => piece.span == span and piece.is_ticked) else fail Refusal.not_cut
}

// One cut piece has gone. Every other piece, every other board and the numbers used are as they
// were, and so is what's left of all the wood that there was, including the piece's own.
spec fn loses_only(piece: Piece, before: Plan, after: Plan) -> Bool {
  piece.is_ticked
    and (every other in before.pieces { other == piece or after.pieces.has(other) })
    and (every other in after.pieces { other != piece and before.pieces.has(other) })
    and after.last_number == before.last_number
    and (every id: BoardId {
      id == piece.board or after.boards.get(id) == before.boards.get(id)
    })
    and every part in 0..=before.boards[piece.board].taken_up.size {
      wood = WoodId { board: piece.board, part }
      wood_in(after, :pile(wood)) == wood_in(before, :pile(wood))
    }
}
