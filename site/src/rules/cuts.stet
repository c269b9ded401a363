// The cut list, which follows each board through the saw, and accounts for all of its length.
import ./deck { Deck, Span }
import ./plan { Board, BoardId, BoardLength, Piece, Plan, WoodId }

// One piece, and the wood that the saw takes as it's cut off.
pub data Cut { number: Int, span: Span, length: Int, sawdust: Int, is_ticked: Bool = false }

pub type SawnBoard {
  pub readonly id: BoardId,
  pub readonly board: Board,
  pub readonly cuts: List<Cut>,
  pub readonly leftover: Int,
}
  // Pieces, saw cuts and the leftover add up exactly to the board, and none of them is negative.
  claim @cuts.sum(cut => cut.length) + @cuts.sum(cut => cut.sawdust) + @leftover == @board.length
  claim @leftover >= 0 and every cut in @cuts { cut.length > 0 and cut.sawdust >= 0 }

// Whether `sawn` is a true account of one of the plan's boards.
spec fn follows(sawn: SawnBoard, plan: Plan) -> Bool {
  pieces = plan.pieces.filter(piece => piece.board == sawn.id)

  plan.boards.get(sawn.id) == sawn.board
    and sawn.cuts.map(cut => cut.span) == pieces.map(piece => piece.span)
    and every cut in sawn.cuts { cut.length == plan.deck.measure(cut.span) }
    and takes_full_kerfs(sawn.cuts, sawn.leftover, plan.deck.kerf)
}

// Each cut takes the width of the blade, though the last takes less if the board runs out.
spec fn takes_full_kerfs(cuts: [Cut], leftover: Int, kerf: Int) -> Bool {
  every at in 0..cuts.size {
    cuts[at].sawdust == kerf or (cuts[at].sawdust < kerf and at == cuts.size - 1 and leftover == 0)
  }
}

spec fn counts_up_from(first: Int, cuts: [Cut]) -> Bool {
  every at, cut in cuts { cut.number == first + at }
}

pub spec fn all_cuts(boards: [SawnBoard]) -> [Cut] { boards.flat_map(sawn => sawn.cuts) }

fn saw(plan: Plan, id: BoardId, first_number: Int) -> SawnBoard {
  require plan.boards.has(id)
  claim result.id == id and follows(result, plan)
  claim plan.is_sawing() or counts_up_from(first_number, result.cuts)

  // What comes off the saw is the offcut that the pile offers.
  claim result.leftover == plan.leftover(WoodId { board: id })

  board = plan.boards[id]
  pieces = plan.pieces.filter(piece => piece.board == id)
  (cuts, leftover) = cut_off(plan.deck, pieces, board.length, first_number)
  SawnBoard { id, board, cuts, leftover }
}

spec fn wood_for(deck: Deck, pieces: [Piece]) -> Int {
  pieces.sum(piece => deck.measure(piece.span) + deck.kerf)
}

// Cuts the pieces from one length of wood in turn, and returns the cuts and what's left.
fn cut_off(deck: Deck, pieces: [Piece], whole: BoardLength, first_number: Int) -> (List<Cut>, Int) {
  proved require every piece in pieces { deck.measure(piece.span) > 0 }
  proved require wood_for(deck, pieces) <= whole + deck.kerf
  claim result.0.map(cut => cut.span) == pieces.map(piece => piece.span)
  claim every cut in result.0 {
    cut.length == deck.measure(cut.span) and cut.length > 0 and cut.sawdust >= 0
  }

  claim if pieces.all(piece => piece.number == 0) { counts_up_from(first_number, result.0) }
  claim takes_full_kerfs(result.0, result.1, deck.kerf)
  claim result.0.sum(cut => cut.length) + result.0.sum(cut => cut.sawdust) + result.1 == whole
  claim result.1 == max(0, whole - wood_for(deck, pieces))

  var cuts = List<Cut>(), leftover: Int = whole
  for at, piece in pieces {
    invariant cuts.sum(cut => cut.length) + cuts.sum(cut => cut.sawdust) + leftover == whole
    invariant leftover == max(0, whole - wood_for(deck, pieces[..at]))

    length = deck.measure(piece.span)
    sawdust = min(deck.kerf, leftover - length)
    number = if piece.number > 0 { piece.number } else { first_number + at }
    cuts.push(Cut { number, span: piece.span, length, sawdust, is_ticked: piece.is_ticked })
    leftover -= length + sawdust
  }

  (cuts, leftover)
}

// Every board, cut or not, in order. Until sawing starts, the cuts are numbered from 1, a board at
// a time, so that each board goes on the saw once.
pub fn cut_list(plan: Plan) -> List<SawnBoard> {
  claim is_permutation(result.map(sawn => sawn.id), plan.boards.keys())
  claim every sawn in result { follows(sawn, plan) }
  claim every sawn in result { sawn.leftover == plan.leftover(WoodId { board: sawn.id }) }

  // No number is repeated or skipped.
  claim plan.is_sawing() or counts_up_from(1, all_cuts(result))

  var boards = List<SawnBoard>(), next_number = 1
  for id in plan.boards.keys().sorted() {
    invariant plan.is_sawing() or counts_up_from(1, all_cuts(boards))
    invariant next_number == all_cuts(boards).size + 1

    sawn = saw(plan, id, next_number)
    next_number += sawn.cuts.size
    boards.push(sawn)
  }

  boards
}

// The number that the cut list gives each piece.
pub fn numbers_by_span(plan: Plan) -> Map<Span, Int> {
  Map.of(cut_list(plan).flat_map(sawn => sawn.cuts), cut => (cut.span, cut.number))
}

// Boards go by letters, from A to Z and then AA, so that nobody takes one for a cut's number.
pub fn board_name(id: BoardId) -> Text {
  // The name tells which board it is, so no two boards share one.
  claim place_in_alphabet(result.bytes) == id + 1

  letter = Char(u8('A') + u8(id % 26))
  if id < 26 { "{letter}" } else { "{board_name(id / 26 - 1)}{letter}" }
}

spec fn place_in_alphabet(name: [u8]) -> Int {
  last = name.last() else return 0
  26 * place_in_alphabet(name[..name.size - 1]) + Int(last) - Int('A') + 1
}
