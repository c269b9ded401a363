// The wood that could be picked for a stretch, and what would come of each pick.
import ./deck { Span }
import ./joints
import ./pile { pile }
import ./plan { Plan, Source }
import ./store { Offer }
import ./stretches { End, Stretch, cut_back }

pub type Kind = whole | offcut | new

// `count` boards or offcuts of one length, of which `source` is the first.
pub data Choice { kind: Kind, length: Int, count: Int = 1, source: Source, outcome: Outcome? }

pub data Outcome { span: Span, length: Int, leftover: Int, is_flagged: Bool }

// Lists the pile, longest first, and then the store. A pick for a gap is cut back to a joist, and a
// pick for a piece takes that piece's place.
pub fn list(plan: Plan, offers: [Offer], target: Stretch?, start: End) -> List<Choice> {
  var found = List<Choice>()
  for stock in pile(plan) {
    // To swap a piece for its own offcut would change nothing.
    if plan.deck.is_scrap(stock.length) or target?.board == stock.board { continue }

    kind: Kind = if stock.is_offcut { :offcut } else { :whole }
    match found.find_where(it => it.kind == kind and it.length == stock.length) {
      some(position) => found[position].count += 1
      none => found.push(choice(plan, kind, :pile(stock.board), target, start))
    }
  }

  for offer in offers {
    if offer.is_sold {
      found.push(choice(plan, :new, :store(offer.length), target, start))
    }
  }

  found
}

fn choice(plan: Plan, kind: Kind, source: Source, target: Stretch?, start: End) -> Choice {
  length = plan.length_of(source)
  Choice { kind, length, source, outcome: foresee(plan, length, target, start) }
}

fn foresee(plan: Plan, wood: Int, target: Stretch?, start: End) -> Outcome? {
  stretch = try target
  span = match stretch.board {
    some(_) => stretch.span
    none => try cut_back(plan.deck, stretch.span, wood, start)
  }

  length = plan.deck.measure(span)
  if length > wood { return none }
  leftover = max(0, wood - length - plan.deck.kerf)
  Outcome { span, length, leftover, is_flagged: adds_flag(plan, span, stretch.span) }
}

// The stretch's own ends are joints already, whatever is picked.
fn adds_flag(plan: Plan, piece: Span, stretch: Span) -> Bool {
  [piece.from, piece.to].any(joist => {
    stretch.from < joist < stretch.to and joints.would_be_flagged(plan, piece.row, joist)
  })
}
