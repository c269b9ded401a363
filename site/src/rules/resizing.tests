import ./helpers { plan_with, span }
import ./plan { Piece }

// Lays one row with an 8 foot board that needs no cut and two other pieces, and changes the deck.
fn spans_kept(deck: Deck) -> List<Span> {
  var plan = plan_with([8, 24])
  plan.lay(span(5, 0, 6), :pile(0))
  plan.lay(span(5, 6, 14), :pile(1))
  plan.lay(span(5, 14, 18), :store(8 * foot))
  resized(plan, deck).pieces.map(piece => piece.span)
}

expect spans_kept(Deck { width: 20 * foot }).size == 3
expect spans_kept(Deck { width: 2 * foot }).is_empty()
expect spans_kept(Deck { spacing: 12 * inch }).is_empty()
expect spans_kept(Deck { length: 30 * foot }) == [span(5, 0, 6), span(5, 6, 14)]
expect spans_kept(Deck { overhang: inch }) == [span(5, 6, 14), span(5, 14, 18)]

test "no stub is left that nothing could cover" {
  expect spans_kept(each(Deck { length: 20 * foot }, Deck { min_joists: 6 })) == [span(5, 0, 6)]
}

test "a deck that's longer by less than a joist keeps its end pieces" {
  expect spans_kept(Deck { length: 24 * foot + 2 * inch }).size == 3
}

test "a stub takes up no piece in another row" {
  var plan = plan_with([24, 24])
  for row in 0..3 { plan.lay(span(row, 4, 8), :pile(0)) }
  plan.lay(span(1, 0, 3), :pile(1))
  expect resized(plan, Deck { stagger: 1 }).pieces.map(piece => piece.span)
    == [span(0, 4, 8), span(2, 4, 8)]
}

// A piece in one of the first four rows, and how much longer its board is. It shares the board of
// the piece before it, if that can give it.
data Laying {
  row: Int where 0 <= it <= 3,
  bays_skipped: Int where 0 <= it <= 2,
  bays: Int where 1 <= it <= 6,
  spare: Spare,
  is_bought: Bool,
}

table Spare | length: Int {
  nothing   | 0
  a_little  | inch / 4
  some_more | 2 * inch
  plenty    | 8 * foot
}

// Each measurement has three values here, so a change can raise it, lower it or leave it.
type Level = Int where 0 <= it <= 2
data Levels { measurements: [Level; 7], min_joists: Level, stagger: Level }

fn deck_at(levels: Levels) -> Deck {
  [length, width, spacing, board_width, gap, overhang, kerf] = levels.measurements
  Deck {
    length: [12 * foot, 12 * foot + 2 * inch, 14 * foot][length],
    width: [2 * foot, foot, 3 * foot][width],
    spacing: [16 * inch, 12 * inch, 24 * inch][spacing],
    board_width: [5 * inch, 3 * inch, 12 * inch][board_width],
    gap: [2, 0, inch][gap],
    overhang: [inch, 0, 2 * inch][overhang],
    kerf: [2, 0, inch / 2][kerf],
    min_joists: [3, 2, 4][levels.min_joists],
    stagger: [2, 1, 3][levels.stagger],
  }
}

fn plan_of(layings: [Laying], deck: Deck) -> Plan {
  var plan = Plan(deck), reached = [0; 4]
  for laid in layings {
    from = reached[laid.row] + laid.bays_skipped
    wanted = span(laid.row, from, min(from + laid.bays, deck.last_joist()))
    if not deck.allows(wanted) { continue }
    reached[laid.row] = wanted.to

    length = max(foot, deck.measure(wanted) + laid.spare.length)
    if plan.pieces.last() is some(last) and plan.leftover(last.board) >= deck.measure(wanted) {
      plan.lay(wanted, :pile(last.board))
    } else if laid.is_bought {
      plan.lay(wanted, :store(length))
    } else {
      plan.lay(wanted, :pile(plan.add_board(length)))
    }
  }

  plan
}

// README.md's rule for which pieces stay, taken a clause at a time.
fn pieces_that_stay(plan: Plan, deck: Deck) -> List<Piece> {
  if deck.spacing != plan.deck.spacing { return [] }
  (old_end, end) = (plan.deck.last_joist(), deck.last_joist())

  var fitting = List<Piece>()
  for piece in plan.pieces {
    is_on_deck = piece.span.row < deck.row_count() and piece.span.to <= end
    is_long_enough = piece.span.to - piece.span.from + 1 >= deck.min_joists
    is_at_old_end = end > old_end and piece.span.to == old_end
    cut_before =
      fitting.filter(it => it.board == piece.board).sum(it => deck.measure(it.span) + deck.kerf)
    has_wood = cut_before + deck.measure(piece.span) <= plan.boards[piece.board].length
    if is_on_deck and is_long_enough and has_wood and not is_at_old_end { fitting.push(piece) }
  }

  fitting.filter(piece => {
    row = fitting.map(it => it.span).filter(it => it.row == piece.span.row)
    (from, to) = (piece.span.from, piece.span.to)
    bare_on_left = from - (row.map(it => Int(it.to)).filter(it => it <= from).max() else 0)
    bare_on_right = (row.map(it => Int(it.from)).filter(it => it >= to).min() else end) - to
    [bare_on_left, bare_on_right].all(bays => bays == 0 or bays + 1 >= deck.min_joists)
  })
}

test "a change to the deck keeps just the pieces that README.md says it keeps" (
  layings: [Laying; 12],
  levels: Levels,
  other_levels: Levels,
) {
  plan = plan_of(layings, deck_at(levels))

  // The form changes one thing at a time. The first of these changes several.
  var decks: List<Deck> = [Deck { ..deck_at(other_levels), spacing: plan.deck.spacing }]
  for level in 0..=2 {
    decks.push(deck_at(Levels { ..levels, min_joists: level }))
    decks.push(deck_at(Levels { ..levels, stagger: level }))
    for at in 0..levels.measurements.size {
      var changed = copy levels
      changed.measurements[at] = level
      decks.push(deck_at(changed))
    }
  }

  for deck in decks {
    expect resized(plan, deck).pieces == pieces_that_stay(plan, deck)
  }
}
