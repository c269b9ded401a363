// The boards on hand: adding one, discarding one, and correcting its length.
part of plan

// Puts one more whole board on hand, and returns its id.
pub fn Plan.add_board(edit self, length: BoardLength) -> ignorable BoardId {
  claim @boards.size == old @boards.size + 1 and @pieces == old @pieces
  claim not (old @boards).has(result) and @boards.get(result) == Board { length, origin: :on_hand }
  claim every other: BoardId {
    other == result or @boards.get(other) == (old @boards).get(other)
  }

  id = @unused_id()
  @boards[id] = Board { length, origin: :on_hand }
  id
}

fn Plan.unused_id(self) -> BoardId {
  claim not @boards.has(result)

  var id = 0
  while @boards.has(id) { id += 1 }
  id
}

pub fn Plan.discard_board(edit self, id: BoardId) {
  claim fails == old @is_in_use(id) and @pieces == old @pieces
  claim if fails { identical(self, old self) } else { not @boards.has(id) }
  claim every other: BoardId {
    other == id or @boards.get(other) == (old @boards).get(other)
  }

  if @is_in_use(id) { fail Refusal.in_use }
  _ = @boards.swap_remove(id)
}

// Gives a board on hand its true length, and returns the pieces that it no longer has the wood for,
// which are removed. It's refused if more than that length has been sawn from the board.
pub fn Plan.correct_length(edit self, id: BoardId, length: BoardLength) -> ignorable List<Piece> {
  spec own = WoodId { board: id }
  claim succeeds == old (@boards.get(id)?.origin == :on_hand and @has_room_for_sawn(own, length))
  claim if fails { identical(self, old self) }

  // Its length changes, and nothing else about it or any other board.
  claim if succeeds { @boards.get(id) == Board { ..(old @boards)[id], length } }
  claim every other: BoardId {
    other == id or @boards.get(other) == (old @boards).get(other)
  }

  // Only uncut pieces of its own wood go. The rest stay just as they were.
  claim @last_number == old @last_number
  claim every piece in @pieces { (old @pieces).has(piece) }
  claim if succeeds {
    every piece in old @pieces { @pieces.has(piece) != result.has(piece) }
  }

  claim if succeeds {
    every piece in result {
      (old @pieces).has(piece) and piece.is_from(own) and not piece.is_ticked
    }
  }

  // No piece is lost that the board still has the wood for, or by making the board longer.
  claim if succeeds {
    every piece in result { @deck.measure(piece.span) > wood_in(self, :pile(own)) }
  }

  claim if old (@boards.get(id) is some(was) and was.origin == :on_hand and was.length <= length) {
    succeeds and result.is_empty()
  }

  if @boards.get(id)?.origin != :on_hand { fail Refusal.not_there }

  // The last piece may reach the board's very end, with no saw cut.
  least = @wood_sawn(id) - @deck.kerf
  if length < least { fail Refusal.already_sawn(least) }

  // The cut pieces have their wood already, whatever their numbers.
  uncut = @pieces.filter(piece => piece.is_from(WoodId { board: id }) and not piece.is_ticked)
  var spare = length - least, removed = List<Piece>()
  spec before = self
  spec was = @boards[id]

  // So removing one piece leaves those that are still to come.
  prove uncut.all_distinct(piece => piece.span)
  for at, piece in uncut {
    invariant every other: BoardId { @boards.get(other) == before.boards.get(other) }
    invariant every kept in @pieces { before.pieces.has(kept) and not removed.has(kept) }
    invariant every it in before.pieces { @pieces.has(it) or removed.has(it) }
    invariant every it in uncut[at..] { @pieces.has(it) }
    invariant every gone in removed {
      uncut.has(gone) and @deck.measure(gone.span) + @deck.kerf > spare
    }

    // What's spare is the new length's room, less what's been sawn and what's been kept so far.
    invariant spare >= 0
    invariant wood_used(@deck, @pieces, own) - wood_used(@deck, uncut[at..], own) + spare
      == was.room(0, @deck.kerf) + length - was.length + @deck.kerf

    needed = @deck.measure(piece.span) + @deck.kerf
    prove wood_used(@deck, uncut[at..], own) == needed + wood_used(@deck, uncut[at + 1..], own)
    prove wood_used(@deck, uncut[at + 1..], own) >= 0
    if needed <= spare { spare -= needed } else { removed.push(@remove(piece.span)) }
  }

  @boards[id].length = length
  removed
}

// What's been sawn from a board itself, for cut pieces and mistakes, with a saw cut after each.
fn Plan.wood_sawn(self, id: BoardId) -> Int {
  require @boards.has(id)
  claim result
    == wood_used(@deck, @pieces.filter(piece => piece.is_ticked), WoodId { board: id })
      + @boards[id].length
      - @room(WoodId { board: id })

  board = @boards[id]
  cut = add_up_wood(@deck, @pieces.filter(piece => piece.is_ticked), WoodId { board: id })
  cut + wood_lost(board.taken_up, 0, @deck.kerf) + wood_lost(board.spoiled, 0, @deck.kerf)
}

// Whether a board would have the wood for its cut pieces and its mistakes, if it were this long.
spec fn Plan.has_room_for_sawn(self, wood: WoodId, length: BoardLength) -> Bool {
  wood_used(@deck, @pieces.filter(piece => piece.is_ticked), wood)
    <= Board { ..@boards[wood.board], length }.room(wood.part, @deck.kerf) + @deck.kerf
}
