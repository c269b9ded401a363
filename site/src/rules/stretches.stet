// A row is a run of stretches, each of which is either one piece or a gap that's still bare.
import ./deck { Deck, Joist, Row, Span }
import ./lumber { WoodId }
import ./plan { Piece, Plan }

// `wood` is what the piece is cut from, and none for a gap.
pub data Stretch { span: Span, wood: WoodId? }

pub type End = left | right

// A gap is on the deck, has no piece on it, and runs as far as it can both ways.
pub spec fn is_gap(plan: Plan, span: Span) -> Bool {
  plan.deck.has(span)
    and (every piece in plan.pieces { not piece.span.overlaps(span) })
    and (span.from == 0
      or any piece in plan.pieces { piece.span.row == span.row and piece.span.to == span.from })
    and (span.to == plan.deck.last_joist()
      or any piece in plan.pieces { piece.span.row == span.row and piece.span.from == span.to })
}

pub spec fn is_stretch(plan: Plan, stretch: Stretch) -> Bool {
  match stretch.wood {
    some(wood) => any piece in plan.pieces { piece.span == stretch.span and piece.wood() == wood }
    none => is_gap(plan, stretch.span)
  }
}

pub spec fn is_covered(plan: Plan, row: Int, bay: Int) -> Bool {
  any piece in plan.pieces { piece.span.covers(row, bay) }
}

// A row's stretches, from left to right.
pub fn in_row(plan: Plan, row: Row) -> List<Stretch> {
  claim every stretch in result { stretch.span.row == row }
  claim if row < plan.deck.row_count() {
    every stretch in result { is_stretch(plan, stretch) }
  }

  // Each bay is in just one of them.
  claim every bay in 0..plan.deck.last_joist() {
    any stretch in result { stretch.span.covers(row, bay) }
  }

  claim are_in_order(result)

  pieces = pieces_in(plan, row)

  var found = List<Stretch>(), reached: Joist = 0
  for at, piece in pieces {
    invariant reached == if at == 0 { 0 } else { pieces[at - 1].span.to }
    invariant every stretch in found { stretch.span.row == row and stretch.span.to <= reached }
    invariant every stretch in found { is_stretch(plan, stretch) }
    invariant every bay in 0..reached {
      any stretch in found { stretch.span.covers(row, bay) }
    }

    if reached < piece.span.from { found.push(bare(row, reached, piece.span.from)) }
    found.push(Stretch { span: piece.span, wood: piece.wood() })
    reached = piece.span.to
  }

  if reached < plan.deck.last_joist() { found.push(bare(row, reached, plan.deck.last_joist())) }
  found
}

spec fn comes_before(span: Span, other: Span) -> Bool {
  span.row < other.row or (span.row == other.row and span.to <= other.from)
}

spec fn are_in_order(stretches: [Stretch]) -> Bool {
  every later in 0..stretches.size {
    every earlier in 0..later { comes_before(stretches[earlier].span, stretches[later].span) }
  }
}

fn pieces_in(plan: Plan, row: Row) -> List<Piece> {
  claim every piece in result { plan.pieces.has(piece) and piece.span.row == row }
  claim every piece in plan.pieces { piece.span.row != row or result.has(piece) }
  claim every later in 0..result.size {
    every earlier in 0..later { result[earlier].span.to <= result[later].span.from }
  }

  plan.pieces.filter(piece => piece.span.row == row).sorted_by(piece => piece.span.from)
}

fn bare(row: Row, from: Joist, to: Joist) -> Stretch {
  Stretch { span: Span { row, from, to }, wood: none }
}

// Every stretch of the deck, a row at a time.
pub fn all(plan: Plan) -> List<Stretch> {
  claim every stretch in result { is_stretch(plan, stretch) }
  claim every row in 0..plan.deck.row_count() {
    every bay in 0..plan.deck.last_joist() {
      any stretch in result { stretch.span.covers(row, bay) }
    }
  }

  claim are_in_order(result)

  var found = List<Stretch>()
  for row in 0..plan.deck.row_count() {
    invariant every stretch in found { stretch.span.row < row }

    found.append(in_row(plan, row))
  }

  found
}

pub fn gaps(plan: Plan) -> List<Span> {
  // "The deck is covered" is said when there's a piece on every bay of every row, and only then.
  claim result.is_empty() == every row in 0..plan.deck.row_count() {
    every bay in 0..plan.deck.last_joist() { is_covered(plan, row, bay) }
  }

  // Each bare bay is in just one gap, and nothing else is in any.
  claim every gap in result { is_gap(plan, gap) }
  claim every span: Span {
    if is_gap(plan, span) { result.has(span) }
  }

  claim every row in 0..plan.deck.row_count() {
    every bay in 0..plan.deck.last_joist() {
      is_covered(plan, row, bay) or any gap in result { gap.covers(row, bay) }
    }
  }

  claim every later in 0..result.size {
    every earlier in 0..later { comes_before(result[earlier], result[later]) }
  }

  stretches = all(plan)
  found = stretches.filter(stretch => stretch.wood is none).map(stretch => stretch.span)
  prove every stretch in stretches { stretch.wood is not none or found.has(stretch.span) }
  prove every span: Span {
    if is_gap(plan, span) { found.has(span) }
  } by {
    prove not is_covered(plan, span.row, span.from)
    prove any gap in found { gap.covers(span.row, span.from) }
  }

  prove if found.first() is some(gap) {
    plan.deck.has(gap) and not is_covered(plan, gap.row, gap.from)
  }

  found
}

pub spec fn is_stub(plan: Plan, span: Span) -> Bool {
  is_gap(plan, span) and span.joist_count() < plan.deck.min_joists
}

// The gaps that are too short for any piece.
pub fn stubs(plan: Plan) -> List<Span> {
  claim every span: Span { result.has(span) == is_stub(plan, span) }

  gaps(plan).filter(gap => not plan.deck.allows(gap))
}

// Lays `length` of wood against one end of a gap, and cuts it back to the farthest joist that will
// do. Returns the span of that piece, or none if the wood is too short for any.
pub fn cut_back(deck: Deck, gap: Span, length: Int, start: End) -> Span? {
  claim if result is some(span) { will_do(deck, gap, length, start, span) }
  claim every other: Span {
    if will_do(deck, gap, length, start, other) {
      result is some(span) and span.joist_count() >= other.joist_count()
    }
  }

  min_bays = deck.min_joists - 1
  gap_bays = gap.to - gap.from
  for bays in reverse min_bays..=gap_bays {
    span = match start {
      :left => Span { ..gap, to: gap.from + bays }
      :right => Span { ..gap, from: gap.to - bays }
    }

    leaves_stub = 0 < gap_bays - bays < min_bays
    if deck.measure(span) <= length and not leaves_stub { return span }
  }

  none
}

// The piece is in the gap, against the chosen end, and no longer than the wood. It spans enough
// joists, and so does any of the gap that it leaves, since nothing could cover that otherwise.
spec fn will_do(deck: Deck, gap: Span, length: Int, start: End, span: Span) -> Bool {
  (before, after) = (span.from - gap.from, gap.to - span.to)
  (behind, ahead) = if start == :left { (before, after) } else { (after, before) }

  span.row == gap.row
    and behind == 0
    and deck.measure(span) <= length
    and span.joist_count() >= deck.min_joists
    and (ahead == 0 or ahead + 1 >= deck.min_joists)
}

pub type Direction = left | right | up | down

// The stretch beside a span, or the one that's above or below its middle.
pub fn next_to(plan: Plan, span: Span, direction: Direction) -> Stretch? {
  middle = (span.from + span.to - 1) / 2
  (row, bay) = match direction {
    :left => (Int(span.row), span.from - 1)
    :right => (Int(span.row), Int(span.to))
    :up => (span.row - 1, middle)
    :down => (span.row + 1, middle)
  }

  if not (0 <= row < plan.deck.row_count()) { return none }
  in_row(plan, row).first_where(other => other.span.from <= bay < other.span.to)
}
