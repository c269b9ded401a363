// Changes to the deck's measurements, and what becomes of the pieces that are already laid.
import ./deck { Deck, Span }
import ./lengths { Unit, foot, inch }
import ./lumber { WoodId }
import ./plan { Plan, keeps_cut_pieces, keeps_sizes }
import ./stretches { Stretch, is_stretch }

pub table Measurement | label: Str      | unit: Unit | least: Int | most: Int {
  length              | "Deck length"   | :feet      | 4 * foot   | 60 * foot
  width               | "Deck width"    | :feet      | foot       | 40 * foot
  spacing             | "Joist spacing" | :inches    | 8 * inch   | 24 * inch
  board_width         | "Board width"   | :inches    | 3 * inch   | 12 * inch
  gap                 | "Row gap"       | :inches    | 0          | inch
  overhang            | "End overhang"  | :inches    | 0          | 4 * inch
  kerf                | "Saw cut"       | :inches    | 0          | inch / 2
}

pub fn Measurement.get(self, deck: Deck) -> Int {
  match self {
    :length => deck.length
    :width => deck.width
    :spacing => deck.spacing
    :board_width => deck.board_width
    :gap => deck.gap
    :overhang => deck.overhang
    :kerf => deck.kerf
  }
}

// Returns none if the value is out of range.
pub fn Measurement.set(self, deck: Deck, value: Int) -> Deck? {
  claim never panics
  claim (result is some(changed) and @get(changed) == value) == (@least <= value <= @most)

  // The rest of the deck stays as it was.
  claim if result is some(changed) {
    (changed.min_joists, changed.stagger) == (deck.min_joists, deck.stagger)
      and every other: Measurement { other == self or other.get(changed) == other.get(deck) }
  }

  if not (@least <= value <= @most) { return none }
  match self {
    :length => Deck { ..deck, length: value }
    :width => Deck { ..deck, width: value }
    :spacing => Deck { ..deck, spacing: value }
    :board_width => Deck { ..deck, board_width: value }
    :gap => Deck { ..deck, gap: value }
    :overhang => Deck { ..deck, overhang: value }
    :kerf => Deck { ..deck, kerf: value }
  }
}

// Pieces that aren't cut may have come up, along with the boards that were bought for them, but
// nothing else differs.
spec fn only_removes(before: Plan, after: Plan) -> Bool {
  (every piece in after.pieces { before.pieces.has(piece) })
    and keeps_cut_pieces(before, after)
    and after.last_number == before.last_number
    and (every id, board in after.boards { before.boards.get(id) == board })
    and every id, board in before.boards { board.origin == :to_buy or after.boards.has(id) }
}

// Keeps the pieces that still make sense on the new deck, and gives the rest back to their boards.
// It's refused if a cut piece would be among those, or would change its size.
pub fn resized(plan: Plan, deck: Deck) -> Plan {
  proved require deck.has_room()
  claim plan.is_sawing() or succeeds
  claim if succeeds {
    result.deck == deck and only_removes(plan, result) and keeps_sizes(plan, deck)
  }

  // Every gap that's left can be covered.
  claim if succeeds {
    every gap: Span {
      if stretches.is_gap(result, gap) { deck.allows(gap) }
    }
  }

  joists_have_moved = deck.spacing != plan.deck.spacing

  // On a longer deck, the pieces that reached the old end would leave a joint in line in every row.
  old_end = plan.deck.last_joist()
  is_longer = deck.last_joist() > old_end

  moved = plan.moved_to(
    deck,
    piece => not joists_have_moved and not (is_longer and piece.span.to == old_end),
  )
  without_stubs(moved)
}

// A gap that's too short for any piece is opened up, by removing the pieces beside it.
fn without_stubs(plan: Plan) -> Plan {
  claim plan.is_sawing() or succeeds
  claim if succeeds { result.deck == plan.deck and only_removes(plan, result) }
  claim if succeeds {
    every gap: Span {
      if stretches.is_gap(result, gap) { plan.deck.allows(gap) }
    }
  }

  stubs = stretches.stubs(plan)
  plan.moved_to(plan.deck, piece => {
    span = piece.span
    not stubs.any(stub => stub.row == span.row and (stub.from == span.to or stub.to == span.from))
  })
}

// The piece or gap that was at `seen` before a change to the deck, or none if that took it away.
// A gap at the end of its row may have grown or shrunk with the deck. One that has run into the
// place of a piece beside it is another gap.
pub fn what_became_of(seen: Span, before: Plan, after: Plan) -> Stretch? {
  // It's never some other piece or gap.
  claim if result is some(now) {
    is_stretch(after, now)
      and is_stretch(before, Stretch { span: seen, wood: now.wood })
      and (now.span == seen
        or (now.wood is none
          and seen.to == before.deck.last_joist()
          and now.span == Span { ..seen, to: after.deck.last_joist() }))
  }

  // Nor is one lost that's still there.
  claim every wood: WoodId? {
    stretch = Stretch { span: seen, wood }
    if is_stretch(before, stretch) and is_stretch(after, stretch) { result == stretch }
  }

  was = try starting_at(seen, before)
  now = try starting_at(seen, after)
  if was.span != seen or now.wood != was.wood { return none }

  is_last_gap = was.wood is none
    and seen.to == before.deck.last_joist()
    and now.span.to == after.deck.last_joist()
  if now.span == seen or is_last_gap { now } else { none }
}

fn starting_at(span: Span, plan: Plan) -> Stretch? {
  claim if result is some(found) {
    is_stretch(plan, found) and found.span.row == span.row and found.span.from == span.from
  }

  claim every wood: WoodId? {
    if is_stretch(plan, Stretch { span, wood }) { result == Stretch { span, wood } }
  }

  if span.row >= plan.deck.row_count() { return none }
  row = stretches.in_row(plan, span.row)

  // One of them covers the span's first bay, and no two stretches share a bay.
  prove every wood: WoodId? {
    if is_stretch(plan, Stretch { span, wood }) { row.has(Stretch { span, wood }) }
  } by {
    prove any stretch in row { stretch.span.covers(span.row, span.from) }
    prove every stretch in row {
      if stretch.span.covers(span.row, span.from) { stretch == Stretch { span, wood } }
    }
  }

  row.first_where(stretch => stretch.span.from == span.from)
}
