// The plan for a deck: which boards there are, and which piece is cut from which.
//
// An offcut is never stored. It's whatever some wood has left after its pieces, its mistakes and
// their saw cuts, so there's no second record of it to forget when a piece is removed.
//
// This file says what's true of every plan, and answers questions about one. The changes are in its
// parts, in the folder plan. Other modules can only change a plan by those methods, which all have
// to keep the claims below.
import json { Json }
import ./cuts { every_cut, number_for }
import ./deck { Deck, Span }
import ./lumber { Board, BoardId, BoardLength, Mistake, WoodId, wood_lost }

part plan/on_hand, plan/buying, plan/laying, plan/sawing, plan/new_deck

// A piece is ticked once it's been cut. Its `number` is 0 until sawing starts, since the cut list
// numbers the pieces afresh at each change until then.
pub data Piece {
  span: Span,
  board: BoardId,
  part: Size = 0,
  number: Size = 0,
  is_ticked: Bool = false,
}

pub fn Piece.wood(self) -> WoodId { WoodId { board: @board, part: @part } }

// This builds no WoodId, which tells on a large deck.
pub fn Piece.is_from(self, wood: WoodId) -> Bool {
  claim result == (@wood() == wood)

  @board == wood.board and @part == wood.part
}

// A piece is cut from what's left of some wood in the pile, or from a new board of some length.
pub type Source = pile(WoodId) | store(BoardLength)

pub type Refusal =
  | off_the_deck
  | too_few_joists
  | already_covered
  | too_short
  | not_there
  | in_use
  | already_cut(number: Size)
  | sawing_has_started
  | not_cut
  | ripped
  | already_sawn(length: Int)

// `last_number` is the highest that any piece has had since sawing started.
pub type Plan {
  pub readonly deck: Deck,
  pub readonly boards: Map<BoardId, Board>,
  pub readonly pieces: List<Piece>,
  pub readonly last_number: Size = 0,
}
  // The deck's rows can be covered.
  claim @deck.has_room()
  // Every piece runs from one of the deck's joists to another, and spans enough of them.
  claim every piece in @pieces {
    piece.span.row < @deck.row_count()
      and piece.span.to <= @deck.last_joist()
      and piece.span.to - piece.span.from + 1 >= @deck.min_joists
  }
  // No part of the deck is covered twice.
  // allow(slow-guard): The largest deck has only a few thousand pieces.
  claim every later in 0..@pieces.size {
    every earlier in 0..later { not @pieces[earlier].span.overlaps(@pieces[later].span) }
  }
  // Every piece comes from one of the boards.
  claim every piece in @pieces {
    @boards.has(piece.board) and @boards[piece.board].has_part(piece.part)
  }
  // So does every mistake, and a separate offcut comes from an earlier part of its board.
  // allow(slow-guard): There are few mistakes.
  claim every _, board in @boards {
    (every at, mistake in board.taken_up { mistake.part <= at })
      and every mistake in board.spoiled { board.has_part(mistake.part) }
  }
  // No wood gives more than it has. Its last piece may reach its very end, with no saw cut.
  // allow(slow-guard): There are about as many boards as pieces.
  claim every id, board in @boards {
    every part in 0..=board.taken_up.size {
      wood_used(@deck, @pieces, WoodId { board: id, part })
        <= board.room(part, @deck.kerf) + @deck.kerf
    }
  }
  // No board is bought for nothing.
  // allow(slow-guard): There are about as many boards as pieces.
  claim every id, board in @boards {
    board.origin == :on_hand or @pieces.any(piece => piece.board == id)
  }
  // A board has been bought before anything is cut from it.
  claim every piece in @pieces {
    not piece.is_ticked or @boards[piece.board].origin == :on_hand
  }
  claim every _, board in @boards { not board.has_mistakes() or board.origin == :on_hand }
  // Numbers are kept just while something has been sawn, and then every piece has its own.
  claim (@last_number > 0) == has_sawn_wood(@boards, @pieces)
  claim every piece in @pieces { min(1, @last_number) <= piece.number <= @last_number }
  // allow(slow-guard): The largest deck has only a few thousand pieces.
  claim @last_number == 0 or every later in 0..@pieces.size {
    every earlier in 0..later { @pieces[earlier].number != @pieces[later].number }
  }
  // No edit changes the deck. Another deck takes another plan, from `moved_to`.
  claim every method { @deck == old @deck }
  // Sawn wood never grows back together, and no number is free again unless sawing is called off.
  claim every method { keeps_mistakes(old self, self) }
  claim every method except [correct_length] { keeps_sawn_lengths(old self, self) }
  claim every method except [untick, take_up, spoil] { keeps_cut_pieces(old self, self) }
  claim every method except [untick] { @last_number >= old @last_number }

// A plan that's read is tested against those claims, and refused if it breaks one.
pub Plan is Json

pub fn Plan.new(deck: Deck) -> Plan {
  require deck.has_room()
  proved require deck.has_room()

  Plan { deck, boards: Map(), pieces: [] }
}

// Questions about a plan

pub fn Plan.is_sawing(self) -> Bool { @last_number > 0 }

fn has_sawn_wood(boards: Map<BoardId, Board>, pieces: [Piece]) -> Bool {
  pieces.any(piece => piece.is_ticked) or boards.any((_, board) => board.has_mistakes())
}

// Whether a board is no longer whole, or won't be once its pieces are cut.
pub fn Plan.is_in_use(self, id: BoardId) -> Bool {
  @pieces.any(piece => piece.board == id)
    or (@boards.get(id) is some(board) and board.has_mistakes())
}

// Whether anything has really been sawn from a board, and not only planned.
pub fn Plan.is_sawn(self, id: BoardId) -> Bool {
  @boards.get(id)?.has_mistakes() == true
    or @pieces.any(piece => piece.board == id and piece.is_ticked)
}

pub fn Plan.is_bare(self, span: Span) -> Bool {
  not @pieces.any(piece => piece.span.overlaps(span))
}

// The length of some wood's offcut, or of the wood itself if it's all still there.
pub fn Plan.leftover(self, wood: WoodId) -> Int {
  claim never panics
  claim result == wood_in(self, :pile(wood))

  board = @boards.get(wood.board) else return 0
  max(0, board.room(wood.part, @deck.kerf) - add_up_wood(@deck, @pieces, wood))
}

pub fn Plan.length_of(self, source: Source) -> Int {
  claim result == wood_in(self, source)

  match source {
    :pile(wood) => @leftover(wood)
    :store(length) => length
  }
}

// The code's side of `wood_used`. They're kept apart, so that one slip can't change both.
fn add_up_wood(deck: Deck, pieces: [Piece], wood: WoodId) -> Int {
  claim result == wood_used(deck, pieces, wood)

  pieces.sum(piece => if piece.is_from(wood) { deck.measure(piece.span) + deck.kerf } else { 0 })
}

// What the claims are written in

// The length of the pieces that come from some wood, with a saw cut after each.
pub spec fn wood_used(deck: Deck, pieces: [Piece], wood: WoodId) -> Int {
  pieces.sum(piece => if piece.is_from(wood) { deck.measure(piece.span) + deck.kerf } else { 0 })
}

pub spec fn Plan.room(self, wood: WoodId) -> Int { @boards[wood.board].room(wood.part, @deck.kerf) }

// How much wood a source has left to give.
pub spec fn wood_in(plan: Plan, source: Source) -> Int {
  match source {
    :pile(wood) if plan.boards.has(wood.board) =>
      max(0, plan.room(wood) - wood_used(plan.deck, plan.pieces, wood))
    :pile(_) => 0
    :store(length) => length
  }
}

// The deck and the boards on hand are what someone has measured, so planning mustn't change them.
pub spec fn keeps_deck_and_pile(before: Plan, after: Plan) -> Bool {
  after.deck == before.deck
    and (every id, board in before.boards {
      board.origin == :to_buy or after.boards.get(id) == board
    })
    and (every id, board in after.boards {
      board.origin == :to_buy or before.boards.get(id) == board
    })
}

// Every cut piece is in the same place, with the same wood and number, and is still ticked.
pub spec fn keeps_cut_pieces(before: Plan, after: Plan) -> Bool {
  every piece in before.pieces { not piece.is_ticked or after.pieces.has(piece) }
}

pub spec fn keeps_mistakes(before: Plan, after: Plan) -> Bool {
  every id, was in before.boards {
    not was.has_mistakes()
      or (after.boards.get(id) is some(now)
        and was.taken_up.is_prefix_of(now.taken_up)
        and was.spoiled.is_prefix_of(now.spoiled))
  }
}

pub spec fn keeps_sawn_lengths(before: Plan, after: Plan) -> Bool {
  every id, was in before.boards {
    not was.has_mistakes() or (after.boards.get(id) is some(now) and now.length == was.length)
  }
}
