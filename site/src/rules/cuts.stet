// The cut list, which follows each board through the saw, and accounts for all of its length.
import ./deck { Deck, Kerf, Span }
import ./lumber { Board, BoardId, Mistake, WoodId, wood_lost }
import ./plan { Piece, Plan, wood_in }

part proofs/cuts

// A line of the cut list, ticked or not: one piece, and the wood that the saw takes with it.
pub data Cut { number: Int, span: Span, length: Int, sawdust: Int, is_ticked: Bool = false }

// A board's own wood, or one of its separate offcuts. `spent` is what the saw took for the pieces
// that have since been taken up or spoiled.
pub data PartAccount { wood: WoodId, cuts: List<Cut>, spent: Int, leftover: Int }

pub fn PartAccount.sawdust(self) -> Int { @cuts.sum(cut => cut.sawdust) + @spent }

// A part's pieces, saw cuts and leftover.
spec fn accounted_for(part: PartAccount) -> Int {
  part.cuts.sum(cut => cut.length) + part.cuts.sum(cut => cut.sawdust) + part.spent + part.leftover
}

spec fn has_nothing_negative(part: PartAccount) -> Bool {
  part.leftover >= 0
    and part.spent >= 0
    and every cut in part.cuts { cut.length > 0 and cut.sawdust >= 0 }
}

// Where all of a board goes, whether it's whole, planned for or sawn.
pub type BoardAccount {
  pub readonly id: BoardId,
  pub readonly board: Board,
  pub readonly parts: List<PartAccount>,
}
  // Pieces, saw cuts, spoiled wood and all the leftovers add up exactly to the board, and none of
  // them is negative.
  claim @parts.sum(accounted_for) + @board.spoiled.sum(mistake => mistake.length) == @board.length
  claim every part in @parts { has_nothing_negative(part) }

pub fn BoardAccount.cuts(self) -> List<Cut> { @parts.flat_map(part => part.cuts) }

pub fn BoardAccount.sawdust(self) -> Int { @parts.sum(part => part.sawdust()) }

pub fn BoardAccount.leftover(self) -> Int { @parts.sum(part => part.leftover) }

// The same question as `Plan.is_in_use`, without a search of every piece.
pub fn BoardAccount.is_in_use(self) -> Bool { @board.has_mistakes() or not @cuts().is_empty() }

// Whether it's a true account of one of the plan's boards.
spec fn follows(account: BoardAccount, plan: Plan) -> Bool {
  plan.boards.get(account.id) == account.board
    and account.parts.size == account.board.taken_up.size + 1
    and every at, part in account.parts {
      part.wood == WoodId { board: account.id, part: at } and part_follows(part, plan)
    }
}

spec fn part_follows(part: PartAccount, plan: Plan) -> Bool {
  pieces = plan.pieces.filter(piece => piece.is_from(part.wood))
  with_no_blade = plan.boards[part.wood.board].room(part.wood.part, 0)

  // What comes off the saw is the offcut that the pile offers. Each mistake took a whole saw cut,
  // unless the wood ran out.
  part.leftover == wood_in(plan, :pile(part.wood))
    and part.spent == min(with_no_blade - plan.room(part.wood), with_no_blade)
    and lists(part.cuts, pieces, plan.deck)
    and takes_full_kerfs(part.cuts, part.leftover, plan.deck.kerf)
}

// There's a cut for each piece, with its length, its tick and any number that it's keeping.
spec fn lists(cuts: [Cut], pieces: [Piece], deck: Deck) -> Bool {
  cuts.size == pieces.size and every at, cut in cuts {
    cut.span == pieces[at].span
      and cut.length == deck.measure(cut.span)
      and cut.is_ticked == pieces[at].is_ticked
      and (pieces[at].number == 0 or cut.number == pieces[at].number)
  }
}

// Each cut takes the width of the blade, though the last takes less if the board runs out.
spec fn takes_full_kerfs(cuts: [Cut], leftover: Int, kerf: Int) -> Bool {
  every at in 0..cuts.size {
    cuts[at].sawdust == kerf or (cuts[at].sawdust < kerf and at == cuts.size - 1 and leftover == 0)
  }
}

pub spec fn counts_up_from(first: Int, cuts: [Cut]) -> Bool {
  every at, cut in cuts { cut.number == first + at }
}

pub spec fn all_cuts(boards: [BoardAccount]) -> [Cut] {
  boards.flat_map(account => account.parts.flat_map(part => part.cuts))
}

fn account_for_board(plan: Plan, id: BoardId, first_number: Int) -> BoardAccount {
  require plan.boards.has(id)
  claim result.id == id and follows(result, plan)
  claim plan.is_sawing() or counts_up_from(first_number, result.parts.flat_map(part => part.cuts))

  // A board only has a second part once sawing has started, when `first_number` isn't used.
  board = plan.boards[id]
  var parts = List<PartAccount>()
  for part in 0..=board.taken_up.size {
    invariant parts.size == part and parts.sum(accounted_for) == room_before(board, part)
    invariant every at, done in parts {
      done.wood == WoodId { board: id, part: at }
        and part_follows(done, plan)
        and has_nothing_negative(done)
        and (plan.is_sawing() or counts_up_from(first_number, done.cuts))
    }

    proof one_more_part(board, part)
    parts.push(account_for_part(plan, WoodId { board: id, part }, first_number))
  }

  proof all_parts(board)
  prove plan.is_sawing() or (parts.size == 1 and parts.flat_map(part => part.cuts) == parts[0].cuts)
  BoardAccount { id, board, parts }
}

fn account_for_part(plan: Plan, wood: WoodId, first_number: Int) -> PartAccount {
  proved require plan.boards.has(wood.board) and plan.boards[wood.board].has_part(wood.part)
  claim result.wood == wood and part_follows(result, plan) and has_nothing_negative(result)
  claim plan.is_sawing() or counts_up_from(first_number, result.cuts)

  // That's all of the part, but for the mistakes that were cut from it.
  claim accounted_for(result) == plan.boards[wood.board].room(wood.part, 0)

  board = plan.boards[wood.board]
  proof saw_cuts_are_lost_too(board.taken_up, wood.part, plan.deck.kerf)
  proof saw_cuts_are_lost_too(board.spoiled, wood.part, plan.deck.kerf)
  room = max(0, board.room(wood.part, plan.deck.kerf))
  pieces = plan.pieces.filter(piece => piece.is_from(wood))
  (cuts, leftover) = list_cuts(plan.deck, pieces, room, first_number)
  PartAccount { wood, cuts, spent: board.room(wood.part, 0) - room, leftover }
}

spec fn length_with_saw_cuts(deck: Deck, pieces: [Piece]) -> Int {
  pieces.sum(piece => deck.measure(piece.span) + deck.kerf)
}

// The cuts that would take the pieces from one length of wood in turn, and what would be left.
fn list_cuts(deck: Deck, pieces: [Piece], whole: Int, first_number: Int) -> (List<Cut>, Int) {
  proved require every piece in pieces { deck.measure(piece.span) > 0 }
  proved require length_with_saw_cuts(deck, pieces) <= whole + deck.kerf
  proved require whole >= 0
  claim lists(result.0, pieces, deck)
  claim every cut in result.0 { cut.length > 0 and cut.sawdust >= 0 }

  claim if pieces.all(piece => piece.number == 0) { counts_up_from(first_number, result.0) }
  claim takes_full_kerfs(result.0, result.1, deck.kerf)
  claim result.0.sum(cut => cut.length) + result.0.sum(cut => cut.sawdust) + result.1 == whole
  claim result.1 == max(0, whole - length_with_saw_cuts(deck, pieces))

  var cuts = List<Cut>(), leftover: Int = whole
  for at, piece in pieces {
    invariant cuts.sum(cut => cut.length) + cuts.sum(cut => cut.sawdust) + leftover == whole
    invariant leftover == max(0, whole - length_with_saw_cuts(deck, pieces[..at]))

    length = deck.measure(piece.span)
    sawdust = min(deck.kerf, leftover - length)
    number = if piece.number > 0 { piece.number } else { first_number + at }
    cuts.push(Cut { number, span: piece.span, length, sawdust, is_ticked: piece.is_ticked })
    leftover -= length + sawdust
  }

  (cuts, leftover)
}

// Every board, used or not, in order. Until sawing starts, the cuts are numbered from 1, a board at
// a time, so that each board goes on the saw once.
pub fn cut_list(plan: Plan) -> List<BoardAccount> {
  claim is_permutation(result.map(account => account.id), plan.boards.keys())
  claim every account in result { follows(account, plan) }

  // No number is repeated or skipped.
  claim plan.is_sawing() or counts_up_from(1, all_cuts(result))

  var boards = List<BoardAccount>(), next_number = 1
  for id in plan.boards.keys().sorted() {
    invariant next_number == all_cuts(boards).size + 1

    account = account_for_board(plan, id, next_number)
    next_number += account.cuts().size
    boards.push(account)
  }

  boards
}

// The cut list's cuts, in its order.
pub fn every_cut(plan: Plan) -> List<Cut> {
  claim result == all_cuts(cut_list(plan))
  claim plan.is_sawing() or counts_up_from(1, result)
  claim every piece in plan.pieces { result.any(cut => cut.span == piece.span) }

  boards = cut_list(plan)
  prove every piece in plan.pieces { all_cuts(boards).any(cut => cut.span == piece.span) } by {
    prove any account in boards { account.id == piece.board }
    is_listed(piece, plan, boards)
  }

  boards.flat_map(account => account.cuts())
}

pub fn number_for(span: Span, cuts: [Cut]) -> Size {
  claim any cut in cuts { cut.span == span and cut.number == result }

  cuts.first_where(cut => cut.span == span)?.number else panic("every piece has a cut")
}

// Boards go by letters, from A to Z and then AA, so that nobody takes one for a cut's number.
pub fn board_name(id: BoardId) -> Text {
  // The name tells which board it is, so no two boards share one.
  claim place_in_alphabet(result.bytes) == id + 1

  letter = Char(u8('A') + u8(id % 26))
  if id < 26 { "{letter}" } else { "{board_name(id / 26 - 1)}{letter}" }
}

// The first piece that's taken up from board A is A2.
pub fn wood_name(wood: WoodId) -> Text {
  if wood.part == 0 { board_name(wood.board) } else { "{board_name(wood.board)}{wood.part + 1}" }
}

spec fn place_in_alphabet(name: [u8]) -> Int {
  last = name.last() else return 0
  26 * place_in_alphabet(name[..name.size - 1]) + Int(last) - Int('A') + 1
}
