import ./helpers { own, plan_with, span }
import ./plan { Piece }

// Lays one row with an 8 foot board that needs no cut and two other pieces, and changes the deck.
fn spans_kept(deck: Deck) -> List<Span> {
  var plan = plan_with([8, 24])
  plan.lay(span(5, 0, 6), :pile(own(0)))
  plan.lay(span(5, 6, 14), :pile(own(1)))
  plan.lay(span(5, 14, 18), :store(8 * foot))
  resized(plan, deck).pieces.map(piece => piece.span)
}

expect spans_kept(Deck { width: 20 * foot }).size == 3
expect spans_kept(Deck { width: 2 * foot }).is_empty()
expect spans_kept(Deck { spacing: 12 * inch }).is_empty()
expect spans_kept(Deck { length: 30 * foot }) == [span(5, 0, 6), span(5, 6, 14)]
expect spans_kept(Deck { overhang: inch }) == [span(5, 6, 14), span(5, 14, 18)]

test "no stub is left that nothing could cover" {
  expect spans_kept(each(Deck { length: 20 * foot }, Deck { min_joists: 6 })) == [span(5, 0, 6)]
}

test "a deck that's longer by less than a joist keeps its end pieces" {
  expect spans_kept(Deck { length: 24 * foot + 2 * inch }).size == 3
}

test "a stub takes up no piece in another row" {
  var plan = plan_with([24, 24])
  for row in 0..3 { plan.lay(span(row, 4, 8), :pile(own(0))) }
  plan.lay(span(1, 0, 3), :pile(own(1)))
  expect resized(plan, Deck { stagger: 1 }).pieces.map(piece => piece.span)
    == [span(0, 4, 8), span(2, 4, 8)]
}

test "a cut piece has its wood before a lower number does" {
  var plan = plan_with([8], Deck { kerf: 0 })
  plan.lay(span(0, 0, 3), :pile(own(0)))
  plan.lay(span(1, 3, 6), :pile(own(0)))
  plan.tick(span(1, 3, 6))
  expect resized(plan, Deck { kerf: 0, overhang: inch }).pieces.map(piece => piece.number) == [2]
}

test "a change is refused if a cut piece would come up, or change its length or width" {
  var plan = plan_with([8], Deck { width: foot })
  plan.lay(span(2, 15, 18), :pile(own(0)))
  plan.tick(span(2, 15, 18))
  deck = plan.deck
  changed = each(
    Deck { ..deck, length: deck.length + 1 },
    Deck { ..deck, length: 30 * foot },
    Deck { ..deck, width: foot + 1 },
    Deck { ..deck, gap: 0 },
    Deck { ..deck, min_joists: 5 },
  )
  expect resized(plan, changed) fails :already_cut(1)
  expect resized(plan, Deck { ..deck, kerf: 0 }) fails :sawing_has_started
  expect resized(plan, Deck { ..deck, stagger: 1 }).pieces == plan.pieces
}

// A piece in one of the first four rows, and how much longer its board is. It shares the board of
// the piece before it, if that can give it.
data Laying {
  row: Int where 0 <= it <= 3,
  bays_skipped: Int where 0 <= it <= 2,
  bays: Int where 1 <= it <= 6,
  spare: Spare,
  is_bought: Bool,
}

table Spare | length: Int {
  nothing   | 0
  a_little  | inch / 4
  some_more | 2 * inch
  plenty    | 8 * foot
}

// Each measurement has three values here, so a change can raise it, lower it or leave it.
type Level = Int where 0 <= it <= 2
data Levels { measurements: [Level; 7], min_joists: Level, stagger: Level }

fn deck_at(levels: Levels) -> Deck {
  [length, width, spacing, board_width, gap, overhang, kerf] = levels.measurements
  Deck {
    length: [12 * foot, 12 * foot + 2 * inch, 14 * foot][length],
    width: [2 * foot, foot, 3 * foot][width],
    spacing: [16 * inch, 12 * inch, 24 * inch][spacing],
    board_width: [5 * inch, 3 * inch, 12 * inch][board_width],
    gap: [2, 0, inch][gap],
    overhang: [inch, 0, 2 * inch][overhang],
    kerf: [2, 0, inch / 2][kerf],
    min_joists: [3, 2, 4][levels.min_joists],
    stagger: [2, 1, 3][levels.stagger],
  }
}

fn plan_of(layings: [Laying], deck: Deck) -> Plan {
  var plan = Plan(deck), reached = [0; 4]
  for laid in layings {
    from = reached[laid.row] + laid.bays_skipped
    wanted = span(laid.row, from, min(from + laid.bays, deck.last_joist()))
    if not deck.allows(wanted) { continue }
    reached[laid.row] = wanted.to

    length = max(foot, deck.measure(wanted) + laid.spare.length)
    if plan.pieces.last() is some(last) and plan.leftover(own(last.board)) >= deck.measure(wanted) {
      plan.lay(wanted, :pile(own(last.board)))
    } else if laid.is_bought {
      plan.lay(wanted, :store(length))
    } else {
      plan.lay(wanted, :pile(own(plan.add_board(length))))
    }
  }

  plan
}

// README.md's rule for which pieces stay, taken a clause at a time.
fn pieces_that_stay(plan: Plan, deck: Deck) -> List<Piece> {
  if deck.spacing != plan.deck.spacing { return [] }
  (old_end, end) = (plan.deck.last_joist(), deck.last_joist())

  var fitting = List<Piece>()
  for piece in plan.pieces.sorted_by(it => (not it.is_ticked, it.number)) {
    is_on_deck = piece.span.row < deck.row_count() and piece.span.to <= end
    is_long_enough = piece.span.to - piece.span.from + 1 >= deck.min_joists
    is_at_old_end = end > old_end and piece.span.to == old_end
    cut_before =
      fitting.filter(it => it.board == piece.board).sum(it => deck.measure(it.span) + deck.kerf)
    has_wood = cut_before + deck.measure(piece.span) <= plan.boards[piece.board].length
    if is_on_deck and is_long_enough and has_wood and not is_at_old_end { fitting.push(piece) }
  }

  fitting.filter(piece => {
    row = fitting.map(it => it.span).filter(it => it.row == piece.span.row)
    (from, to) = (piece.span.from, piece.span.to)
    bare_on_left = from - (row.map(it => Int(it.to)).filter(it => it <= from).max() else 0)
    bare_on_right = (row.map(it => Int(it.from)).filter(it => it >= to).min() else end) - to
    [bare_on_left, bare_on_right].all(bays => bays == 0 or bays + 1 >= deck.min_joists)
  })
}

// The numbers of the cut pieces that the change would take up, or make another length or width.
fn in_the_way(plan: Plan, deck: Deck) -> List<Int> {
  staying = pieces_that_stay(plan, deck)
  plan.pieces.filter(it => it.is_ticked).filter_map(it => {
    is_same = staying.has(it)
      and deck.measure(it.span) == plan.deck.measure(it.span)
      and deck.row_width(it.span.row) == plan.deck.row_width(it.span.row)
    if is_same { none } else { some(Int(it.number)) }
  })
}

type FewTicks = List<u8> where it.size <= 2

test "a change to the deck keeps just the pieces that README.md says it keeps" (
  layings: [Laying; 12],
  levels: Levels,
  other_levels: Levels,
  ticks: FewTicks,
) {
  var plan = plan_of(layings, deck_at(levels))
  for at in ticks { plan.tick(plan.pieces.get(at % 8)?.span else continue) }

  // The form changes one thing at a time. The first of these changes several.
  var decks: List<Deck> = [Deck { ..deck_at(other_levels), spacing: plan.deck.spacing }]
  for level in 0..=2 {
    decks.push(deck_at(Levels { ..levels, min_joists: level }))
    decks.push(deck_at(Levels { ..levels, stagger: level }))
    for at in 0..levels.measurements.size {
      var changed = copy levels
      changed.measurements[at] = level
      decks.push(deck_at(changed))
    }
  }

  for deck in decks {
    is_new_blade = plan.pieces.any(it => it.is_ticked) and deck.kerf != plan.deck.kerf
    kept = resized(plan, deck).pieces catch refusal {
      expect if refusal is :already_cut(number) {
        in_the_way(plan, deck).has(number)
      } else {
        is_new_blade
      }

      continue
    }

    expect not is_new_blade and in_the_way(plan, deck).is_empty()
    expect kept.sorted_by(it => it.number)
      == pieces_that_stay(plan, deck).sorted_by(it => it.number)
  }
}
