// The boards to buy. One comes with its first piece and goes with its last, as in laying.stet.
part of plan

// The length of a board's pieces, with the saw cuts between them.
pub fn Plan.wood_needed(self, id: BoardId) -> Int {
  claim result == wood_used(@deck, @pieces, WoodId { board: id }) - @deck.kerf

  add_up_wood(@deck, @pieces, WoodId { board: id }) - @deck.kerf
}

// Buys another length in place of a new board, to give the same pieces under the same letter.
pub fn Plan.buy_instead(edit self, id: BoardId, length: BoardLength) {
  proved require @boards.has(id) and @boards[id].origin == :to_buy
  proved require wood_used(@deck, @pieces, WoodId { board: id }) <= length + @deck.kerf

  @boards[id] = Board { length, origin: :to_buy }
}

// Every board to buy becomes one on hand, with the same letter and pieces.
pub fn Plan.buy_all(edit self) {
  claim @pieces == old @pieces and @boards.size == old @boards.size
  claim every id, board in old @boards { @boards.get(id) == Board { ..board, origin: :on_hand } }

  for _, edit board in @boards { board.origin = :on_hand }
}
