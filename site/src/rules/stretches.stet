// A row is a run of stretches, each of which is either one piece or a gap that's still bare.
import ./deck { Deck, Joist, Row, Span }
import ./plan { BoardId, Plan }

// `board` is the board that the piece is cut from, and none for a gap.
pub data Stretch { span: Span, board: BoardId? }

pub type End = left | right

// A row's stretches, from left to right.
pub fn in_row(plan: Plan, row: Row) -> List<Stretch> {
  pieces = plan.pieces.filter(piece => piece.span.row == row).sorted_by(piece => piece.span.from)

  var found = List<Stretch>(), reached: Joist = 0
  for piece in pieces {
    if reached < piece.span.from { found.push(bare(row, reached, piece.span.from)) }
    found.push(Stretch { span: piece.span, board: piece.board })
    reached = piece.span.to
  }

  if reached < plan.deck.last_joist() { found.push(bare(row, reached, plan.deck.last_joist())) }
  found
}

fn bare(row: Row, from: Joist, to: Joist) -> Stretch {
  Stretch { span: Span { row, from, to }, board: none }
}

// Every stretch of the deck, a row at a time.
pub fn all(plan: Plan) -> List<Stretch> {
  var found = List<Stretch>()
  for row in 0..plan.deck.row_count() { found.append(in_row(plan, row)) }
  found
}

pub fn gaps(plan: Plan) -> List<Span> {
  all(plan).filter(stretch => stretch.board is none).map(stretch => stretch.span)
}

// Lays `length` of wood against one end of a gap, and cuts it back to the farthest joist that will
// do. Returns the span of that piece, or none if the wood is too short for any.
pub fn cut_back(deck: Deck, gap: Span, length: Int, start: End) -> Span? {
  claim if result is some(span) { will_do(deck, gap, length, start, span) }
  claim every other: Span {
    if will_do(deck, gap, length, start, other) {
      result is some(span) and span.joist_count() >= other.joist_count()
    }
  }

  min_bays = deck.min_joists - 1
  gap_bays = gap.to - gap.from
  for bays in reverse min_bays..=gap_bays {
    span = match start {
      :left => Span { ..gap, to: gap.from + bays }
      :right => Span { ..gap, from: gap.to - bays }
    }

    leaves_stub = 0 < gap_bays - bays < min_bays
    if deck.measure(span) <= length and not leaves_stub { return span }
  }

  none
}

// The piece is in the gap, against the chosen end, and no longer than the wood. It spans enough
// joists, and so does any of the gap that it leaves, since nothing could cover that otherwise.
spec fn will_do(deck: Deck, gap: Span, length: Int, start: End, span: Span) -> Bool {
  (before, after) = (span.from - gap.from, gap.to - span.to)
  (behind, ahead) = if start == :left { (before, after) } else { (after, before) }

  span.row == gap.row
    and behind == 0
    and deck.measure(span) <= length
    and span.joist_count() >= deck.min_joists
    and (ahead == 0 or ahead + 1 >= deck.min_joists)
}

pub type Direction = left | right | up | down

// The stretch beside a span, or the one that's above or below its middle.
pub fn next_to(plan: Plan, span: Span, direction: Direction) -> Stretch? {
  middle = (span.from + span.to - 1) / 2
  (row, bay) = match direction {
    :left => (Int(span.row), span.from - 1)
    :right => (Int(span.row), Int(span.to))
    :up => (span.row - 1, middle)
    :down => (span.row + 1, middle)
  }

  if not (0 <= row < plan.deck.row_count()) { return none }
  in_row(plan, row).first_where(other => other.span.from <= bay < other.span.to)
}
