// Lemmas for cuts.stet: a board's parts add up to it, and every piece is on the list.
part of cuts

spec fn lost_before(mistakes: [Mistake], end: Int) -> Int {
  mistakes.sum(mistake => if mistake.part < end { mistake.length } else { 0 })
}

// The length of a board's parts before `end`, without the mistakes that were cut from them.
spec fn room_before(board: Board, end: Int) -> Int {
  if end <= 0 { return 0 }
  board.length
    + board.taken_up[..end - 1].sum(mistake => mistake.length)
    - lost_before(board.taken_up, end)
    - lost_before(board.spoiled, end)
}

proof fn one_more_part(board: Board, part: Size) {
  require board.has_part(part)
  claim room_before(board, part + 1) == room_before(board, part) + board.room(part, 0)

  // Each list of mistakes adds those that were cut from this part.
  prove lost_before(board.taken_up, part + 1)
    == lost_before(board.taken_up, part) + wood_lost(board.taken_up, part, 0)
  prove lost_before(board.spoiled, part + 1)
    == lost_before(board.spoiled, part) + wood_lost(board.spoiled, part, 0)
}

// What one part loses when a piece is taken up, another has. So only spoiled wood is missing.
proof fn all_parts(board: Board) {
  require every at, mistake in board.taken_up { mistake.part <= at }
  require every mistake in board.spoiled { board.has_part(mistake.part) }
  claim room_before(board, board.taken_up.size + 1) + board.spoiled.sum(mistake => mistake.length)
    == board.length

  // Every mistake was cut from one of the parts.
  prove lost_before(board.taken_up, board.taken_up.size + 1)
    == board.taken_up.sum(mistake => mistake.length)
  prove lost_before(board.spoiled, board.taken_up.size + 1)
    == board.spoiled.sum(mistake => mistake.length)
}

// If any mistake was cut from a part, it took at least one saw cut with it.
proof fn saw_cuts_are_lost_too(mistakes: [Mistake], part: Size, kerf: Kerf) {
  claim wood_lost(mistakes, part, 0) >= 0
  claim wood_lost(mistakes, part, kerf) >= wood_lost(mistakes, part, 0) + kerf
    or (wood_lost(mistakes, part, kerf) == 0 and wood_lost(mistakes, part, 0) == 0)

  if mistakes.size > 0 {
    saw_cuts_are_lost_too(mistakes[..mistakes.size - 1], part, kerf)
  }
}

proof fn is_listed(piece: Piece, plan: Plan, boards: [BoardAccount]) {
  require plan.pieces.has(piece) and any account in boards { account.id == piece.board }
  require every account in boards { follows(account, plan) }
  claim all_cuts(boards).any(cut => cut.span == piece.span)

  account = boards.first_where(it => it.id == piece.board) else return
  part = account.parts[piece.part]
  pieces = plan.pieces.filter(it => it.is_from(part.wood))
  prove pieces.has(piece)
  at = pieces.find(piece) else return
  cut = part.cuts[at]
  prove cut.span == piece.span and account.parts.flat_map(it => it.cuts).has(cut)
  prove all_cuts(boards).has(cut)
}
