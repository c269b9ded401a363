// The wood that could be picked for a stretch, and what would come of each pick.
import ./deck { Joist, Span }
import ./joints
import ./lumber { WoodId }
import ./pile { pile }
import ./plan { Plan, Source, keeps_cut_pieces, keeps_deck_and_pile }
import ./store { Offer }
import ./stretches { End, Stretch, cut_back, is_stretch }

pub type Kind = whole | offcut | new

// `count` boards or offcuts of one length, of which `source` is the first.
pub data Choice { kind: Kind, length: Int, count: Int = 1, source: Source, outcome: Outcome? }

pub data Outcome { span: Span, length: Int, leftover: Int, is_flagged: Bool }

// What's known of an outcome before it's picked. `pick` claims that it then comes true.
spec fn foretells(outcome: Outcome, plan: Plan, target: Stretch, wood: Int) -> Bool {
  (piece, stretch) = (outcome.span, target.span)

  piece.row == stretch.row
    and stretch.from <= piece.from
    and piece.to <= stretch.to
    and (if target.wood is none {
      piece.joist_count() >= plan.deck.min_joists
    } else {
      piece == stretch
    })
    and outcome.length == plan.deck.measure(piece)
    and outcome.length <= wood
    and outcome.leftover == max(0, wood - outcome.length - plan.deck.kerf)
    and outcome.is_flagged
      == (is_flagged_inside(plan, stretch, piece.from)
        or is_flagged_inside(plan, stretch, piece.to))
}

spec fn is_flagged_inside(plan: Plan, stretch: Span, joist: Int) -> Bool {
  stretch.from < joist < stretch.to and joints.is_near_joint(plan, stretch.row, joist)
}

spec fn is_own_wood(source: Source, target: Stretch) -> Bool {
  source is :pile(id) and target.wood == id
}

// A choice has a true outcome, or else its wood really won't fit.
spec fn is_truthful(listed: Choice, plan: Plan, target: Stretch?, start: End) -> Bool {
  if listed.length != plan.length_of(listed.source) { return false }
  stretch = target else return listed.outcome is none

  not is_own_wood(listed.source, stretch) and match listed.outcome {
    some(outcome) => foretells(outcome, plan, stretch, listed.length)
      and (stretch.wood is not none
        or cut_back(plan.deck, stretch.span, listed.length, start) == outcome.span)
    none if stretch.wood is none => cut_back(plan.deck, stretch.span, listed.length, start) is none
    none => listed.length < plan.deck.measure(stretch.span)
  }
}

spec fn has_from_pile(found: [Choice], length: Int) -> Bool {
  any listed in found { listed.kind != :new and listed.length == length }
}

// Lists the pile, longest first, and then the store. A pick for a gap is cut back to a joist, and a
// pick for a piece takes that piece's place.
pub fn list(plan: Plan, offers: [Offer], target: Stretch?, start: End) -> List<Choice> {
  claim every listed in result { is_truthful(listed, plan, target, start) }

  // No wood is hidden, but for scraps and the piece's own offcut.
  claim every id: WoodId {
    if plan.leftover(id) > 0 and not plan.deck.is_scrap(plan.leftover(id)) and target?.wood != id {
      has_from_pile(result, plan.leftover(id))
    }
  }

  claim every listed in result {
    if listed.source is :store(length) { store.sells(offers, length) }
  }

  var found = List<Choice>()
  in_pile = pile(plan)
  for at, stock in in_pile {
    invariant every done in in_pile[..at] {
      plan.deck.is_scrap(done.length)
        or target?.wood == done.wood
        or has_from_pile(found, done.length)
    }

    // To swap a piece for its own offcut would change nothing.
    if plan.deck.is_scrap(stock.length) or target?.wood == stock.wood { continue }

    kind: Kind = if stock.is_offcut { :offcut } else { :whole }
    match found.find_where(it => it.kind == kind and it.length == stock.length) {
      some(position) => found[position].count += 1
      none => found.push(choice(plan, kind, :pile(stock.wood), target, start))
    }
  }

  for offer in offers {
    invariant every done in in_pile {
      plan.deck.is_scrap(done.length)
        or target?.wood == done.wood
        or has_from_pile(found, done.length)
    }

    if offer.is_sold {
      found.push(choice(plan, :new, :store(offer.length), target, start))
    }
  }

  found
}

// What a choice that was listed before a change to the deck now offers. It's the very same wood,
// though an offcut may have another length. One that's a whole board again has gone.
pub fn renewed(seen: Choice, plan: Plan, listed: [Choice]) -> Choice? {
  claim if result is some(now) {
    now.source == seen.source
      and now.kind == seen.kind
      and now.length == plan.length_of(seen.source)
  }

  if seen.source is :pile(wood) and plan.is_in_use(wood.board) != (seen.kind == :offcut) {
    return none
  }

  length = plan.length_of(seen.source)
  alike = try listed.first_where(it => it.kind == seen.kind and it.length == length)
  Choice { ..alike, source: seen.source }
}

fn choice(plan: Plan, kind: Kind, source: Source, target: Stretch?, start: End) -> Choice {
  claim result.kind == kind and result.source == source and result.length == plan.length_of(source)
  claim if not (target is some(stretch) and is_own_wood(source, stretch)) {
    is_truthful(result, plan, target, start)
  }

  length = plan.length_of(source)
  Choice { kind, length, source, outcome: foresee(plan, length, target, start) }
}

fn foresee(plan: Plan, wood: Int, target: Stretch?, start: End) -> Outcome? {
  claim if result is some(outcome) {
    target is some(picked_for) and foretells(outcome, plan, picked_for, wood)
  }

  stretch = try target
  span = match stretch.wood {
    some(_) => stretch.span
    none => try cut_back(plan.deck, stretch.span, wood, start)
  }

  length = plan.deck.measure(span)
  if length > wood { return none }
  leftover = max(0, wood - length - plan.deck.kerf)
  Outcome { span, length, leftover, is_flagged: adds_flag(plan, span, stretch.span) }
}

// The stretch's own ends are joints already, whatever is picked.
fn adds_flag(plan: Plan, piece: Span, stretch: Span) -> Bool {
  [piece.from, piece.to].any(joist => {
    stretch.from < joist < stretch.to and joints.would_be_flagged(plan, piece.row, joist)
  })
}

// Lays the piece that was foreseen, in the gap or in place of the old piece, and returns its wood.
pub fn pick(edit plan: Plan, target: Stretch, source: Source, outcome: Outcome) -> WoodId {
  spec was_listed = old (is_stretch(plan, target)
      and foretells(outcome, plan, target, plan.length_of(source)))
    and not is_own_wood(source, target)
    and not (old plan.pieces).any(piece => piece.span == target.span and piece.is_ticked)
  claim if was_listed {
    succeeds and any piece in plan.pieces { piece.span == outcome.span and piece.wood() == result }
  }

  claim if was_listed and succeeds { plan.leftover(result) == outcome.leftover }
  claim if was_listed and succeeds { outcome.is_flagged == joints.has_new_flag(old plan, plan) }

  // A piece that's swapped keeps its number.
  claim if succeeds and target.wood is not none {
    every was in old plan.pieces {
      was.span != target.span
        or any now in plan.pieces { now.span == outcome.span and now.number == was.number }
    }
  }

  // Whatever is picked, no cut piece, no other piece and no board on hand changes.
  claim keeps_deck_and_pile(old plan, plan) and keeps_cut_pieces(old plan, plan)
  claim every piece in old plan.pieces { piece.span == target.span or plan.pieces.has(piece) }
  claim every piece in plan.pieces { piece.span == outcome.span or (old plan.pieces).has(piece) }

  spec before = plan
  wood = if target.wood is none {
    plan.lay(outcome.span, source)
  } else {
    plan.swap(target.span, outcome.span, source)
  }

  // The only new joints are those ends of the piece that fall inside the stretch.
  spec span = outcome.span
  prove if was_listed {
    every row: Int {
      every joist: Joist {
        joints.is_joint(plan, row, joist)
          == (joints.is_joint(before, row, joist)
            or (row == span.row
              and target.span.from < joist < target.span.to
              and (joist == span.from or joist == span.to)))
      }
    }
  }

  prove if was_listed {
    every joist in target.span.from + 1..target.span.to {
      not joints.is_joint(before, span.row, joist)
    }
  }

  prove if was_listed and outcome.is_flagged { joints.has_new_flag(before, plan) } by {
    joints.new_joint_is_flagged(before, plan, span.row, span.from)
    joints.new_joint_is_flagged(before, plan, span.row, span.to)
  }

  wood
}
