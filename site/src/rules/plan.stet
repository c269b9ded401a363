// The plan for a deck: which boards there are, and which piece is cut from which.
//
// An offcut is never stored. It's whatever some wood has left after its pieces, its mistakes and
// their saw cuts, so there's no second record of it to forget when a piece is removed. Other
// modules can only change a plan by the methods here, which all have to keep the claims below.
import json { Json }
import ./cuts { every_cut, number_for }
import ./deck { Deck, Span }
import ./lumber { Board, BoardId, BoardLength, Mistake, WoodId, wood_lost }

// A piece is ticked once it's been cut. Its `number` is 0 until sawing starts, since the cut list
// numbers the pieces afresh at each change until then.
pub data Piece {
  span: Span,
  board: BoardId,
  part: Size = 0,
  number: Size = 0,
  is_ticked: Bool = false,
}

pub fn Piece.wood(self) -> WoodId { WoodId { board: @board, part: @part } }

// This builds no WoodId, which tells on a large deck.
pub fn Piece.is_from(self, wood: WoodId) -> Bool {
  claim result == (@wood() == wood)

  @board == wood.board and @part == wood.part
}

// A piece is cut from what's left of some wood in the pile, or from a new board of some length.
pub type Source = pile(WoodId) | store(BoardLength)

pub type Refusal =
  | off_the_deck
  | too_few_joists
  | already_covered
  | too_short
  | not_there
  | in_use
  | already_cut(number: Size)
  | sawing_has_started
  | not_cut
  | ripped
  | already_sawn(length: Int)

// `last_number` is the highest that any piece has had since sawing started.
pub type Plan {
  pub readonly deck: Deck,
  pub readonly boards: Map<BoardId, Board>,
  pub readonly pieces: List<Piece>,
  pub readonly last_number: Size = 0,
}
  // The deck's rows can be covered.
  claim @deck.has_room()
  // Every piece runs from one of the deck's joists to another, and spans enough of them.
  claim every piece in @pieces {
    piece.span.row < @deck.row_count()
      and piece.span.to <= @deck.last_joist()
      and piece.span.to - piece.span.from + 1 >= @deck.min_joists
  }
  // No part of the deck is covered twice.
  // allow(slow-guard): The largest deck has only a few thousand pieces.
  claim every later in 0..@pieces.size {
    every earlier in 0..later { not @pieces[earlier].span.overlaps(@pieces[later].span) }
  }
  // Every piece comes from one of the boards.
  claim every piece in @pieces {
    @boards.has(piece.board) and @boards[piece.board].has_part(piece.part)
  }
  // So does every mistake, and a separate offcut comes from an earlier part of its board.
  // allow(slow-guard): There are few mistakes.
  claim every _, board in @boards {
    (every at, mistake in board.taken_up { mistake.part <= at })
      and every mistake in board.spoiled { board.has_part(mistake.part) }
  }
  // No wood gives more than it has. Its last piece may reach its very end, with no saw cut.
  // allow(slow-guard): There are about as many boards as pieces.
  claim every id, board in @boards {
    every part in 0..=board.taken_up.size {
      wood_used(@deck, @pieces, WoodId { board: id, part })
        <= board.room(part, @deck.kerf) + @deck.kerf
    }
  }
  // No board is bought for nothing.
  // allow(slow-guard): There are about as many boards as pieces.
  claim every id, board in @boards {
    board.origin == :on_hand or @pieces.any(piece => piece.board == id)
  }
  // A board has been bought before anything is cut from it.
  claim every piece in @pieces {
    not piece.is_ticked or @boards[piece.board].origin == :on_hand
  }
  claim every _, board in @boards { not board.has_mistakes() or board.origin == :on_hand }
  // Numbers are kept just while something has been sawn, and then every piece has its own.
  claim (@last_number > 0) == has_sawn_wood(@boards, @pieces)
  claim every piece in @pieces { min(1, @last_number) <= piece.number <= @last_number }
  // allow(slow-guard): The largest deck has only a few thousand pieces.
  claim @last_number == 0 or every later in 0..@pieces.size {
    every earlier in 0..later { @pieces[earlier].number != @pieces[later].number }
  }
  // No edit changes the deck. Another deck takes another plan, from `moved_to`.
  claim every method { @deck == old @deck }
  // Sawn wood never grows back together, and no number is free again unless sawing is called off.
  claim every method { keeps_mistakes(old self, self) }
  claim every method except [correct_length] { keeps_sawn_lengths(old self, self) }
  claim every method except [untick, take_up, spoil] { keeps_cut_pieces(old self, self) }
  claim every method except [untick] { @last_number >= old @last_number }

// A plan that's read is tested against those claims, and refused if it breaks one.
pub Plan is Json

fn has_sawn_wood(boards: Map<BoardId, Board>, pieces: [Piece]) -> Bool {
  pieces.any(piece => piece.is_ticked) or boards.any((_, board) => board.has_mistakes())
}

// The length of the pieces that come from some wood, with a saw cut after each.
pub spec fn wood_used(deck: Deck, pieces: [Piece], wood: WoodId) -> Int {
  pieces.sum(piece => if piece.is_from(wood) { deck.measure(piece.span) + deck.kerf } else { 0 })
}

// The deck and the boards on hand are what someone has measured, so planning mustn't change them.
pub spec fn keeps_deck_and_pile(before: Plan, after: Plan) -> Bool {
  after.deck == before.deck
    and (every id, board in before.boards {
      board.origin == :to_buy or after.boards.get(id) == board
    })
    and (every id, board in after.boards {
      board.origin == :to_buy or before.boards.get(id) == board
    })
}

// Every cut piece is in the same place, with the same wood and number, and is still ticked.
pub spec fn keeps_cut_pieces(before: Plan, after: Plan) -> Bool {
  every piece in before.pieces { not piece.is_ticked or after.pieces.has(piece) }
}

spec fn keeps_mistakes(before: Plan, after: Plan) -> Bool {
  every id, was in before.boards {
    not was.has_mistakes()
      or (after.boards.get(id) is some(now)
        and was.taken_up.is_prefix_of(now.taken_up)
        and was.spoiled.is_prefix_of(now.spoiled))
  }
}

spec fn keeps_sawn_lengths(before: Plan, after: Plan) -> Bool {
  every id, was in before.boards {
    not was.has_mistakes() or (after.boards.get(id) is some(now) and now.length == was.length)
  }
}

pub fn Plan.new(deck: Deck) -> Plan {
  require deck.has_room()
  proved require deck.has_room()

  Plan { deck, boards: Map(), pieces: [] }
}

pub spec fn Plan.room(self, wood: WoodId) -> Int { @boards[wood.board].room(wood.part, @deck.kerf) }

// The length of some wood's offcut, or of the wood itself if nothing is cut from it.
pub fn Plan.leftover(self, wood: WoodId) -> Int {
  claim never panics
  claim result == wood_in(self, :pile(wood))

  board = @boards.get(wood.board) else return 0
  used = @pieces.sum(it => if it.is_from(wood) { @deck.measure(it.span) + @deck.kerf } else { 0 })
  max(0, board.room(wood.part, @deck.kerf) - used)
}

// How much wood a source has left to give.
pub spec fn wood_in(plan: Plan, source: Source) -> Int {
  match source {
    :pile(wood) if plan.boards.has(wood.board) =>
      max(0, plan.room(wood) - wood_used(plan.deck, plan.pieces, wood))
    :pile(_) => 0
    :store(length) => length
  }
}

pub fn Plan.length_of(self, source: Source) -> Int {
  claim result == wood_in(self, source)

  match source {
    :pile(wood) => @leftover(wood)
    :store(length) => length
  }
}

// Whether a board is no longer whole, or won't be once its pieces are cut.
pub fn Plan.is_cut(self, id: BoardId) -> Bool {
  @pieces.any(piece => piece.board == id)
    or (@boards.get(id) is some(board) and board.has_mistakes())
}

pub fn Plan.is_sawing(self) -> Bool { @last_number > 0 }

pub fn Plan.is_bare(self, span: Span) -> Bool {
  not @pieces.any(piece => piece.span.overlaps(span))
}

fn Plan.unused_id(self) -> BoardId {
  claim not @boards.has(result)

  var id = 0
  while @boards.has(id) { id += 1 }
  id
}

// Puts one more whole board on hand, and returns its id.
pub fn Plan.add_board(edit self, length: BoardLength) -> ignorable BoardId {
  claim @boards.size == old @boards.size + 1 and @pieces == old @pieces
  claim not (old @boards).has(result) and @boards.get(result) == Board { length, origin: :on_hand }
  claim every other: BoardId {
    other == result or @boards.get(other) == (old @boards).get(other)
  }

  id = @unused_id()
  @boards[id] = Board { length, origin: :on_hand }
  id
}

pub fn Plan.discard_board(edit self, id: BoardId) {
  claim fails == old @is_cut(id) and @pieces == old @pieces
  claim if fails { identical(self, old self) } else { not @boards.has(id) }
  claim every other: BoardId {
    other == id or @boards.get(other) == (old @boards).get(other)
  }

  if @is_cut(id) { fail Refusal.in_use }
  _ = @boards.swap_remove(id)
}

// The length of a board's pieces, with the saw cuts between them.
pub fn Plan.wood_needed(self, id: BoardId) -> Int {
  claim result == wood_used(@deck, @pieces, WoodId { board: id }) - @deck.kerf

  wood = WoodId { board: id }
  @pieces.sum(it => if it.is_from(wood) { @deck.measure(it.span) + @deck.kerf } else { 0 })
    - @deck.kerf
}

// Buys another length in place of a new board, to give the same pieces under the same letter.
pub fn Plan.buy_instead(edit self, id: BoardId, length: BoardLength) {
  proved require @boards.has(id) and @boards[id].origin == :to_buy
  proved require wood_used(@deck, @pieces, WoodId { board: id }) <= length + @deck.kerf

  @boards[id] = Board { length, origin: :to_buy }
}

// What's been sawn from a board itself, for cut pieces and mistakes, with a saw cut after each.
fn Plan.wood_sawn(self, id: BoardId) -> Int {
  require @boards.has(id)
  claim result
    == wood_used(@deck, @pieces.filter(piece => piece.is_ticked), WoodId { board: id })
      + @boards[id].length
      - @room(WoodId { board: id })

  (wood, board) = (WoodId { board: id }, @boards[id])
  cut = @pieces.sum(it => {
    if it.is_ticked and it.is_from(wood) { @deck.measure(it.span) + @deck.kerf } else { 0 }
  })

  cut + wood_lost(board.taken_up, 0, @deck.kerf) + wood_lost(board.spoiled, 0, @deck.kerf)
}

// Whether a board would have the wood for its cut pieces and its mistakes, if it were this long.
spec fn Plan.has_room_for_cut(self, wood: WoodId, length: BoardLength) -> Bool {
  wood_used(@deck, @pieces.filter(piece => piece.is_ticked), wood)
    <= Board { ..@boards[wood.board], length }.room(wood.part, @deck.kerf) + @deck.kerf
}

// Gives a board on hand its true length, and returns the pieces that it no longer has the wood for,
// which are removed. It's refused if more than that length has been sawn from the board.
pub fn Plan.correct_length(edit self, id: BoardId, length: BoardLength) -> ignorable List<Piece> {
  spec own = WoodId { board: id }
  claim succeeds == old (@boards.get(id)?.origin == :on_hand and @has_room_for_cut(own, length))
  claim if fails { identical(self, old self) }

  // Its length changes, and nothing else about it or any other board.
  claim if succeeds { @boards.get(id) == Board { ..(old @boards)[id], length } }
  claim every other: BoardId {
    other == id or @boards.get(other) == (old @boards).get(other)
  }

  // Only uncut pieces of its own wood go. The rest stay just as they were.
  claim @last_number == old @last_number
  claim every piece in @pieces { (old @pieces).has(piece) }
  claim if succeeds {
    every piece in old @pieces { @pieces.has(piece) != result.has(piece) }
  }

  claim if succeeds {
    every piece in result {
      (old @pieces).has(piece) and piece.is_from(own) and not piece.is_ticked
    }
  }

  // No piece is lost that the board still has the wood for, or by making the board longer.
  claim if succeeds {
    every piece in result { @deck.measure(piece.span) > wood_in(self, :pile(own)) }
  }

  claim if old (@boards.get(id) is some(was) and was.origin == :on_hand and was.length <= length) {
    succeeds and result.is_empty()
  }

  if @boards.get(id)?.origin != :on_hand { fail Refusal.not_there }

  // The last piece may reach the board's very end, with no saw cut.
  least = @wood_sawn(id) - @deck.kerf
  if length < least { fail Refusal.already_sawn(least) }

  // The cut pieces have their wood already, whatever their numbers.
  uncut = @pieces.filter(piece => piece.is_from(WoodId { board: id }) and not piece.is_ticked)
  var spare = length - least, removed = List<Piece>()
  spec before = self
  spec was = @boards[id]

  // So removing one piece leaves those that are still to come.
  prove uncut.all_distinct(piece => piece.span)
  for at, piece in uncut {
    invariant every other: BoardId { @boards.get(other) == before.boards.get(other) }
    invariant every kept in @pieces { before.pieces.has(kept) and not removed.has(kept) }
    invariant every it in before.pieces { @pieces.has(it) or removed.has(it) }
    invariant every it in uncut[at..] { @pieces.has(it) }
    invariant every gone in removed {
      uncut.has(gone) and @deck.measure(gone.span) + @deck.kerf > spare
    }

    // What's spare is the new length's room, less what's been sawn and what's been kept so far.
    invariant spare >= 0
    invariant wood_used(@deck, @pieces, own) - wood_used(@deck, uncut[at..], own) + spare
      == was.room(0, @deck.kerf) + length - was.length + @deck.kerf

    needed = @deck.measure(piece.span) + @deck.kerf
    prove wood_used(@deck, uncut[at..], own) == needed + wood_used(@deck, uncut[at + 1..], own)
    prove wood_used(@deck, uncut[at + 1..], own) >= 0
    if needed <= spare { spare -= needed } else { removed.push(@remove(piece.span)) }
  }

  @boards[id].length = length
  removed
}

// Every board to buy becomes one on hand, with the same letter and pieces.
pub fn Plan.buy_all(edit self) {
  claim @pieces == old @pieces and @boards.size == old @boards.size
  claim every id, board in old @boards { @boards.get(id) == Board { ..board, origin: :on_hand } }

  for _, edit board in @boards { board.origin = :on_hand }
}

// The boards stay as they were, but for a new one if it's bought.
spec fn takes_from(source: Source, wood: WoodId, before: Plan, after: Plan) -> Bool {
  (every id, board in before.boards { after.boards.get(id) == board })
    and (every id, _ in after.boards {
      before.boards.has(id) != (id == wood.board and source is :store(_))
    })
    and match source {
      :pile(picked) => wood == picked and after.boards.size == before.boards.size
      :store(length) => after.boards.get(wood.board) == Board { length, origin: :to_buy }
        and wood.part == 0
        and after.boards.size == before.boards.size + 1
    }
}

// Covers a span with one piece, and returns the wood that it's cut from.
pub fn Plan.lay(edit self, span: Span, source: Source) -> ignorable WoodId {
  claim succeeds
    == old (@deck.allows(span) and @is_bare(span) and @deck.measure(span) <= @length_of(source))

  claim if fails { identical(self, old self) }

  // Once sawing has started, its number is the next above all that have been used.
  claim if succeeds {
    @last_number == old (if @is_sawing() { @last_number + 1 } else { 0 })
  }

  claim if succeeds {
    @pieces
      == old @pieces
        + [Piece { span, board: result.board, part: result.part, number: @last_number }]
  }

  claim if succeeds { takes_from(source, result, old self, self) }

  // The wood loses the piece and a saw cut.
  claim if succeeds {
    wood_in(self, :pile(result))
      == max(0, wood_in(old self, source) - @deck.measure(span) - @deck.kerf)
  }

  @lay_numbered(span, source, if @is_sawing() { @last_number + 1 } else { 0 })
}

// Cuts the piece that covers a span from other wood, to cover `new_span` under the same number.
pub fn Plan.swap(edit self, span: Span, new_span: Span, source: Source) -> ignorable WoodId {
  spec is_other_wood = every was in old @pieces { was.span != span or source != :pile(was.wood()) }
  claim if is_other_wood {
    succeeds
      == old (@pieces.any(was => was.span == span and not was.is_ticked)
        and @deck.allows(new_span)
        and (every other in @pieces { other.span == span or not other.span.overlaps(new_span) })
        and @deck.measure(new_span) <= wood_in(self, source))
  }

  claim if is_other_wood and succeeds {
    wood_in(self, :pile(result))
      == max(0, wood_in(old self, source) - @deck.measure(new_span) - @deck.kerf)
  }

  // No other piece changes, and the only board that can be new is the one that's bought.
  claim keeps_deck_and_pile(old self, self) and @last_number == old @last_number
  claim if succeeds { @pieces.size == old @pieces.size }
  claim every other in old @pieces {
    other.span == span
      or (@pieces.has(other) and @boards.get(other.board) == (old @boards).get(other.board))
  }

  claim every other in @pieces {
    other.span == new_span or ((old @pieces).has(other) and (fails or other.span != span))
  }

  claim if succeeds {
    every id, board in @boards {
      (old @boards).get(id) == board or (id == result.board and source == :store(board.length))
    }
  }

  claim if succeeds {
    any was in old @pieces {
      was.span == span and not was.is_ticked and @pieces.has(Piece {
        span: new_span,
        board: result.board,
        part: result.part,
        number: was.number,
      })
    }
  }

  spec before = self
  removed = @remove(span)
  prove if is_other_wood { wood_in(self, source) == wood_in(before, source) }
  prove every other in @pieces { @boards.get(other.board) == before.boards.get(other.board) }
  @lay_numbered(new_span, source, removed.number)
}

spec fn Plan.is_free(self, number: Int) -> Bool {
  if @is_sawing() {
    number > 0 and every piece in @pieces { piece.number != number }
  } else {
    number == 0
  }
}

// There's one more piece, which goes last unless it's keeping an earlier number.
spec fn gains(piece: Piece, before: Plan, after: Plan) -> Bool {
  after.pieces.size == before.pieces.size + 1
    and after.pieces.has(piece)
    and (every other in before.pieces { after.pieces.has(other) })
    and (every other in after.pieces { other == piece or before.pieces.has(other) })
    and (piece.number < before.last_number or after.pieces == before.pieces + [piece])
    and after.last_number == max(before.last_number, piece.number)
}

fn Plan.lay_numbered(edit self, span: Span, source: Source, number: Size) -> WoodId {
  proved require @is_free(number)
  claim succeeds
    == old (@deck.allows(span) and @is_bare(span) and @deck.measure(span) <= wood_in(self, source))
  claim if fails { identical(self, old self) }
  claim if succeeds {
    gains(Piece { span, board: result.board, part: result.part, number }, old self, self)
  }

  claim if succeeds { takes_from(source, result, old self, self) }
  claim if succeeds {
    wood_in(self, :pile(result))
      == max(0, wood_in(old self, source) - @deck.measure(span) - @deck.kerf)
  }

  (wood, board) = match source {
    :pile(picked) => (picked, @boards.get(picked.board) else fail Refusal.not_there)
    :store(length) => (WoodId { board: @unused_id() }, Board { length, origin: :to_buy })
  }

  @put(Piece { span, board: wood.board, part: wood.part, number }, board)
  wood
}

// Adds a piece, and `board` as its board if the plan doesn't have that yet. Each board's pieces are
// kept in the order of their numbers.
fn Plan.put(edit self, piece: Piece, board: Board) {
  proved require @is_free(piece.number) and not piece.is_ticked
  proved require @boards.has(piece.board) or (piece.part == 0 and not board.has_mistakes())
  claim succeeds
    == old (@deck.allows(piece.span)
      and @is_bare(piece.span)
      and @deck.measure(piece.span)
        <= if @boards.has(piece.board) { wood_in(self, :pile(piece.wood())) } else { board.length })

  claim if fails { identical(self, old self) }
  claim if succeeds { gains(piece, old self, self) }
  claim if succeeds {
    every wood: WoodId {
      wood_used(@deck, @pieces, wood) - old wood_used(@deck, @pieces, wood)
        == if wood == piece.wood() { @deck.measure(piece.span) + @deck.kerf } else { 0 }
    }
  }

  claim if (old @boards).has(piece.board) { identical(@boards, old @boards) }
  claim if succeeds and not (old @boards).has(piece.board) {
    @boards.get(piece.board) == board and @boards.size == old @boards.size + 1
  }

  claim every id: BoardId {
    id == piece.board or @boards.get(id) == (old @boards).get(id)
  }

  available = if @boards.has(piece.board) { @leftover(piece.wood()) } else { board.length }

  if not @deck.has(piece.span) { fail Refusal.off_the_deck }
  if not @deck.allows(piece.span) { fail Refusal.too_few_joists }
  if not @is_bare(piece.span) { fail Refusal.already_covered }
  if @deck.measure(piece.span) > available { fail Refusal.too_short }

  if not @boards.has(piece.board) { @boards[piece.board] = board }
  next = @pieces.find_where(other => other.board == piece.board and other.number > piece.number)
  @pieces.insert(next else @pieces.size, piece)
  @last_number = max(@last_number, piece.number)
}

// Removes the piece that covers a span, unless it's been cut. Any pieces that come from its offcut
// stay where they are, and the board's one offcut grows.
pub fn Plan.remove(edit self, span: Span) -> ignorable Piece {
  claim succeeds == (old @pieces).any(piece => piece.span == span and not piece.is_ticked)
  claim if fails { identical(self, old self) }
  claim if succeeds { (old @pieces).has(result) and result.span == span }
  claim if succeeds { @pieces.size == old @pieces.size - 1 and @is_bare(span) }
  claim every piece in old @pieces { piece.span == span or @pieces.has(piece) }
  claim every piece in @pieces { (old @pieces).has(piece) }
  claim @last_number == old @last_number
    and if succeeds { @is_free(result.number) and not result.is_ticked }

  // Its own wood gets back the piece and one saw cut, and no other wood gets anything.
  claim if succeeds {
    every wood: WoodId {
      old wood_used(@deck, @pieces, wood) - wood_used(@deck, @pieces, wood)
        == if wood == result.wood() { @deck.measure(span) + @deck.kerf } else { 0 }
    }
  }

  // No board appears or changes its length, and none that's on hand is lost.
  claim every id, board in @boards { (old @boards).get(id) == board }
  claim every id, board in old @boards { board.origin == :to_buy or @boards.has(id) }
  claim if succeeds {
    every id: BoardId {
      id == result.board or @boards.get(id) == (old @boards).get(id)
    }
  }

  position = @pieces.find_where(piece => piece.span == span) else fail Refusal.not_there
  if @pieces[position].is_ticked { fail Refusal.already_cut(@pieces[position].number) }

  removed = @pieces.remove(position)
  is_needed = @pieces.any(piece => piece.board == removed.board)
  if @boards[removed.board].origin == :to_buy and not is_needed {
    _ = @boards.swap_remove(removed.board)
  }

  removed
}

// Marks a piece as cut. The first tick fixes the numbers that the cut list has given.
pub fn Plan.tick(edit self, span: Span) {
  claim succeeds == (old @pieces).any(piece => piece.span == span)
  claim if fails { identical(self, old self) }

  // Only its tick changes, and each piece has the number that the cut list showed.
  claim if succeeds {
    @pieces.size == old @pieces.size and every at, was in old @pieces {
      @pieces[at] == Piece {
        ..was,
        number: @pieces[at].number,
        is_ticked: was.is_ticked or was.span == span,
      }
        and if old @is_sawing() {
          @pieces[at].number == was.number
        } else {
          any cut in every_cut(old self) {
            cut.span == was.span and cut.number == @pieces[at].number
          }
        }
    }
  }

  // Its board is now on hand, and no other changes.
  claim if succeeds {
    @boards.size == old @boards.size and every id, was in old @boards {
      is_its_board = (old @pieces).any(piece => piece.span == span and piece.board == id)
      @boards.get(id) == if is_its_board { Board { ..was, origin: :on_hand } } else { was }
    }
  }

  position = @pieces.find_where(piece => piece.span == span) else fail Refusal.not_there
  if not @is_sawing() {
    listed = every_cut(self)
    @pieces = @pieces.map(piece => Piece { ..piece, number: number_for(piece.span, listed) })
    @last_number = listed.size
  }

  @pieces[position].is_ticked = true
  @boards[@pieces[position].board].origin = :on_hand
}

// Whether anything has really been sawn from a board, and not only planned.
pub fn Plan.is_sawn(self, id: BoardId) -> Bool {
  @boards.get(id)?.has_mistakes() == true
    or @pieces.any(piece => piece.board == id and piece.is_ticked)
}

// Says that a piece was never cut. Its board stays on hand.
pub fn Plan.untick(edit self, span: Span) {
  claim succeeds == (old @pieces).any(piece => piece.span == span)
  claim identical(@boards, old @boards)

  // Only its tick changes, unless nothing else has been sawn, when the numbers are let go.
  claim @last_number == old @last_number or not has_sawn_wood(@boards, @pieces)
  claim @pieces.size == old @pieces.size and every at, was in old @pieces {
    @pieces[at] == Piece {
      ..was,
      number: if @is_sawing() { was.number } else { 0 },
      is_ticked: was.is_ticked and was.span != span,
    }
  }

  position = @pieces.find_where(piece => piece.span == span) else fail Refusal.not_there
  @pieces[position].is_ticked = false

  if not has_sawn_wood(@boards, @pieces) {
    for edit piece in @pieces { piece.number = 0 }
    @last_number = 0
  }
}

// One cut piece has gone. Every other piece, every other board and the numbers used are as they
// were, and so is what's left of all the wood that there was, including the piece's own.
spec fn loses_only(piece: Piece, before: Plan, after: Plan) -> Bool {
  piece.is_ticked
    and (every other in before.pieces { other == piece or after.pieces.has(other) })
    and (every other in after.pieces { other != piece and before.pieces.has(other) })
    and after.last_number == before.last_number
    and (every id: BoardId {
      id == piece.board or after.boards.get(id) == before.boards.get(id)
    })
    and every part in 0..=before.boards[piece.board].taken_up.size {
      wood = WoodId { board: piece.board, part }
      wood_in(after, :pile(wood)) == wood_in(before, :pile(wood))
    }
}

// Puts a cut piece in the pile as a separate offcut, and returns that.
pub fn Plan.take_up(edit self, span: Span) -> ignorable WoodId {
  claim succeeds
    == (not @deck.is_ripped(span.row)
      and (old @pieces).any(piece => piece.span == span and piece.is_ticked))
  claim if fails { identical(self, old self) }
  claim if succeeds {
    any piece in old @pieces {
      piece.span == span and piece.board == result.board and loses_only(piece, old self, self)
    }
  }

  // It's the next part of its board, and has the piece's whole length.
  claim if succeeds {
    result.part == (old @boards)[result.board].taken_up.size + 1
      and result.part == @boards[result.board].taken_up.size
      and @boards[result.board].spoiled == (old @boards)[result.board].spoiled
      and wood_in(self, :pile(result)) == @deck.measure(span)
  }

  position = @find_cut(span)
  if @deck.is_ripped(span.row) { fail Refusal.ripped }

  spec before = self
  piece = @pieces.remove(position)
  @boards[piece.board].taken_up.push(Mistake { part: piece.part, length: @deck.measure(span) })

  // Its wood loses as much room as it no longer needs, so the offcut is the same.
  spec (was, now) = (before.boards[piece.board], @boards[piece.board])
  prove every wood: WoodId {
    wood_used(@deck, before.pieces, wood) - wood_used(@deck, @pieces, wood)
      == if wood == piece.wood() { @deck.measure(span) + @deck.kerf } else { 0 }
  }

  prove every part in 0..=was.taken_up.size {
    was.room(part, @deck.kerf) - now.room(part, @deck.kerf)
      == if part == piece.part { @deck.measure(span) + @deck.kerf } else { 0 }
  }

  prove now.room(now.taken_up.size, @deck.kerf) == @deck.measure(span)
  prove wood_used(@deck, @pieces, WoodId { board: piece.board, part: now.taken_up.size }) == 0
  WoodId { board: piece.board, part: @boards[piece.board].taken_up.size }
}

// Writes off a cut piece's wood.
pub fn Plan.spoil(edit self, span: Span) {
  claim succeeds == (old @pieces).any(piece => piece.span == span and piece.is_ticked)
  claim if fails { identical(self, old self) }
  claim if succeeds {
    any piece in old @pieces {
      (was, now) = ((old @boards)[piece.board], @boards[piece.board])
      piece.span == span
        and loses_only(piece, old self, self)
        and now.taken_up == was.taken_up
        and now.spoiled == was.spoiled + [Mistake { part: piece.part, length: @deck.measure(span) }]
    }
  }

  position = @find_cut(span)
  spec before = self
  piece = @pieces.remove(position)
  @boards[piece.board].spoiled.push(Mistake { part: piece.part, length: @deck.measure(span) })

  // Its wood loses as much room as it no longer needs, so the offcut is the same.
  spec (was, now) = (before.boards[piece.board], @boards[piece.board])
  prove every wood: WoodId {
    wood_used(@deck, before.pieces, wood) - wood_used(@deck, @pieces, wood)
      == if wood == piece.wood() { @deck.measure(span) + @deck.kerf } else { 0 }
  }

  prove every part in 0..=was.taken_up.size {
    was.room(part, @deck.kerf) - now.room(part, @deck.kerf)
      == if part == piece.part { @deck.measure(span) + @deck.kerf } else { 0 }
  }
}

fn Plan.find_cut(self, span: Span) -> Size {
  @pieces.find_where(piece => piece.span == span and piece.is_ticked) else fail Refusal.not_cut
}

// The plan with one piece made longer or shorter, and still cut from the same board.
pub fn Plan.recut(self, span: Span, new_span: Span) -> Plan {
  claim succeeds == any piece in @pieces {
    piece.span == span
      and not piece.is_ticked
      and @deck.allows(new_span)
      and (every other in @pieces { other.span == span or not other.span.overlaps(new_span) })
      and wood_used(@deck, @pieces, piece.wood()) - @deck.measure(span) + @deck.measure(new_span)
        <= @room(piece.wood()) + @deck.kerf
  }

  // If the piece isn't cut and there's a place for it, only its wood can be lacking.
  claim if @pieces.any(piece => piece.span == span and not piece.is_ticked)
      and @deck.allows(new_span)
      and (every other in @pieces { other.span == span or not other.span.overlaps(new_span) }) {
    succeeds or fails :too_short
  }

  // Nothing changes but that piece's span.
  claim if succeeds { result.deck == @deck and result.pieces.size == @pieces.size }
  claim if succeeds {
    result.last_number == @last_number and keeps_cut_pieces(self, result)
  }

  claim if succeeds {
    every id: BoardId { result.boards.get(id) == @boards.get(id) }
  }

  claim if succeeds {
    every piece in @pieces {
      result.pieces.has(if piece.span == span { Piece { ..piece, span: new_span } } else { piece })
    }
  }

  claim if succeeds {
    every piece in result.pieces {
      piece.span == new_span or (piece.span != span and @pieces.has(piece))
    }
  }

  // A piece that shrinks takes no more from any board.
  claim if succeeds and @deck.measure(new_span) <= @deck.measure(span) {
    every wood: WoodId {
      wood_used(@deck, result.pieces, wood) <= wood_used(@deck, @pieces, wood)
    }
  }

  var changed = copy self
  piece = changed.remove(span)
  changed.put(Piece { ..piece, span: new_span }, @boards[piece.board])
  changed
}

// What's been sawn is the same size on this deck, and so are its saw cuts.
pub spec fn keeps_sizes(plan: Plan, deck: Deck) -> Bool {
  (not plan.is_sawing() or deck.kerf == plan.deck.kerf) and every piece in plan.pieces {
    not piece.is_ticked
      or (deck.measure(piece.span) == plan.deck.measure(piece.span)
        and deck.row_width(piece.span.row) == plan.deck.row_width(piece.span.row))
  }
}

// The same pile on another deck, with as many of the pieces that `keeps` accepts as still fit.
// It's refused unless every cut piece stays, at the same size.
pub fn Plan.moved_to(self, deck: Deck, keeps: fn(Piece) -> Bool) -> Plan {
  require deck.has_room()
  proved require deck.has_room()
  claim succeeds
    == (keeps_sizes(self, deck) and every piece in @pieces {
      not piece.is_ticked or (keeps(piece) and deck.allows(piece.span))
    })

  claim if succeeds {
    result.deck == deck and result.last_number == @last_number and keeps_cut_pieces(self, result)
  }

  claim if succeeds {
    every id, board in @boards { board.origin == :to_buy or result.boards.get(id) == board }
  }

  // No board or piece appears, and no piece moves or changes its board.
  claim if succeeds {
    every id, board in result.boards { @boards.get(id) == board }
  }

  claim if succeeds {
    every piece in result.pieces { @pieces.has(piece) and keeps(piece) }
  }

  // An accepted piece is only lost if the new deck doesn't allow it, or its board runs out there.
  claim if succeeds {
    every piece in @pieces {
      if keeps(piece) and deck.allows(piece.span) and not result.pieces.has(piece) {
        wood_used(deck, result.pieces, piece.wood()) + deck.measure(piece.span)
          > @boards[piece.board].room(piece.part, deck.kerf)
      }
    }
  }

  if @is_sawing() and deck.kerf != @deck.kerf { fail Refusal.sawing_has_started }

  for at, piece in @pieces {
    invariant every done in @pieces[..at] {
      not done.is_ticked
        or (keeps(done)
          and deck.allows(done.span)
          and deck.size_of(done.span) == @deck.size_of(done.span))
    }

    span = piece.span
    if piece.is_ticked
        and not (keeps(piece) and deck.allows(span) and deck.size_of(span) == @deck.size_of(span)) {
      fail Refusal.already_cut(piece.number)
    }
  }

  // The cut pieces have their wood already, whatever their numbers.
  var moved = @sawn_only(deck)
  for at, piece in @pieces {
    invariant moved.deck == deck and moved.last_number == @last_number
    invariant keeps_cut_pieces(self, moved)
    invariant every id, board in @boards {
      board.origin == :to_buy or moved.boards.get(id) == board
    }

    invariant every id, board in moved.boards { @boards.get(id) == board }
    invariant every kept in moved.pieces {
      @pieces.has(kept) and keeps(kept) and (kept.is_ticked or @pieces[..at].has(kept))
    }

    invariant every done in @pieces[..at] {
      if keeps(done) and deck.allows(done.span) and not moved.pieces.has(done) {
        wood_used(deck, moved.pieces, done.wood()) + deck.measure(done.span)
          > @boards[done.board].room(done.part, deck.kerf)
      }
    }

    if not piece.is_ticked and keeps(piece) {
      moved.put(piece, @boards[piece.board]) catch _ { continue }
    }
  }

  moved
}

// The boards on hand and the cut pieces, on a deck where those stay as they are.
fn Plan.sawn_only(self, deck: Deck) -> Plan {
  proved require deck.has_room() and keeps_sizes(self, deck)
  proved require every piece in @pieces { not piece.is_ticked or deck.allows(piece.span) }
  claim result.deck == deck
    and result.last_number == @last_number
    and keeps_cut_pieces(self, result)
  claim every piece in result.pieces { piece.is_ticked and @pieces.has(piece) }
  claim every id, board in @boards { board.origin == :to_buy or result.boards.get(id) == board }
  claim every id, board in result.boards { @boards.get(id) == board }

  var on_hand = copy @boards
  on_hand.retain((_, board) => board.origin == :on_hand)
  ticked = @pieces.filter(piece => piece.is_ticked)
  prove every wood: WoodId {
    wood_used(deck, ticked, wood) <= wood_used(@deck, @pieces, wood)
  }

  Plan { deck, boards: on_hand, pieces: ticked, last_number: @last_number }
}
