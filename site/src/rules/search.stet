// Finds a cheap way across one gap. Costs are counted in sixteenths of an inch of wasted wood.
import random
import ./deck { Joist, Row, Span }
import ./draft { Draft, Pick }
import ./lengths { foot }
import ./pattern { Pattern }
import ./store { Offer }
import ./stretches { cut_back }

// A flagged joint is worse than any waste, and a bare bay is worse than any number of those.
const flag_cost = 1000 * foot
pub const bare_bay_cost = 1000 * flag_cost

// A joint that the store couldn't finish the gap from is worse than a whole row of flagged ones.
const dead_end_cost = 100 * flag_cost

// A joint that's off the pattern is worse than the longest row left bare, so none is ever made.
const off_pattern_cost = 100 * bare_bay_cost

// A joint that's in line with one two rows away isn't flagged, but it does catch the eye.
const echo_cost = foot / 2

// What one attempt cares about. The percentages are how much of a usable offcut it expects to go to
// waste, and how much it minds buying wood. `whim` is the most that chance adds to a joint's cost.
pub data Style { piece_cost: Int, offcut_percent: Int, buying_percent: Int, whim: Int, seed: Int }

// The first style is a thrifty one, since the largest jobs get no other.
pub fn Style.new(seed: Size) -> Style {
  if seed == 0 {
    return Style { piece_cost: foot, offcut_percent: 20, buying_percent: 200, whim: foot / 2, seed }
  }

  var chance = random.new(seed)
  Style {
    piece_cost: foot / 2 + chance.below(3 * foot),
    offcut_percent: chance.below(50),
    buying_percent: 5 + chance.below(100),
    whim: 1 + chance.below(2 * foot),
    seed,
  }
}

// Where an attempt may put its joints. A cautious one doesn't count on the pile to finish a gap
// that the store could, and one with a pattern only has joints where that does.
pub type Tactic = free | cautious | patterned(Pattern)

data Priced { pick: Pick, cost: Int }
data Step { to: Joist, pick: Pick }

// The cheapest way on from some joist. With no first step, it leaves the rest of the gap bare.
data Route { cost: Int = 0, first: Step? = none }

// Whatever a route costs, its first piece is one that can be cut and laid.
spec fn can_start(route: Route, draft: Draft, row: Row, from: Joist, end: Joist) -> Bool {
  if route.first is some(step) {
    from + draft.deck.min_joists - 1 <= step.to <= end
      and draft.can_give(draft.deck.measure(Span { row, from, to: step.to }), step.pick)
  }
}

// A route may count on the same wood twice, so only its first piece is added before looking again.
pub fn cover(edit draft: Draft, gap: Span, style: Style, tactic: Tactic) {
  proved require draft.deck.has(gap) and draft.is_bare(gap)
  claim draft.adds_only_in([gap], old draft)

  var chance = random.new(style.seed * 1000 + gap.row)
  to_avoid = if tactic is :cautious { dead_ends(draft, gap) } else { [] }
  joint_costs = List.filled_by(gap.to + 1, joist => {
    if joist == gap.to { return 0 }
    if tactic is :patterned(pattern) and not pattern.has_end(gap.row, joist) {
      return off_pattern_cost
    }

    risk = if to_avoid.has(joist) { dead_end_cost } else { 0 }
    joint_cost(draft, gap.row, joist) + risk + chance.below(style.whim)
  })

  var rest = gap
  while best_route(draft, rest, joint_costs, style).first is some(step) {
    invariant rest.row == gap.row and gap.from <= rest.from <= rest.to and rest.to == gap.to

    // The pieces so far are all in the gap, and none is in the rest of it.
    invariant draft.adds_only_in([gap], old draft)
    invariant rest.from == rest.to or draft.is_bare(rest)

    draft.add_piece(Span { ..rest, to: step.to }, step.pick)
    rest.from = step.to
  }

  // A narrow last bay or an overhang lets in wood at the right end that's too short for the left.
  while cut_back(draft.deck, rest, draft.longest_wood(), :right) is some(span) {
    invariant rest.row == gap.row and gap.from <= rest.from <= rest.to <= gap.to
    invariant draft.adds_only_in([gap], old draft)
    invariant rest.from == rest.to or draft.is_bare(rest)

    wood = best_pick(draft, one_of_each_length(draft), draft.deck.measure(span), style)
      else panic("the longest wood will do")
    draft.add_piece(span, wood.pick)
    rest.to = span.from
  }
}

// The joists from which the rest of the gap can't be covered with new boards alone.
fn dead_ends(draft: Draft, gap: Span) -> List<Joist> {
  longest = draft.longest_for_sale()

  var dead = List<Joist>(), open: List<Joist> = [gap.to]
  for from in reverse gap.from..gap.to {
    can_go_on = open.any(to => {
      piece = Span { ..gap, from, to }
      draft.deck.allows(piece) and draft.deck.measure(piece) <= longest
    })

    if can_go_on { open.push(from) } else { dead.push(from) }
  }

  dead
}

pub fn joint_cost(draft: Draft, row: Int, joist: Joist) -> Int {
  if joist == draft.deck.last_joist() { return 0 }
  if draft.has_joint_near(row, joist, 1, draft.deck.stagger) { return flag_cost }
  if draft.has_joint_near(row, joist, 2, 1) { echo_cost } else { 0 }
}

// Works back from the right end, so that each joist's best route builds on those after it.
fn best_route(draft: Draft, gap: Span, joint_costs: [Int], style: Style) -> Route {
  claim can_start(result, draft, gap.row, gap.from, gap.to)

  min_bays = draft.deck.min_joists - 1
  var routes = List.filled(gap.to + 1, Route {})
  var best_by_length = Map<Int, Priced?>()
  woods = one_of_each_length(draft)

  for from in reverse gap.from..gap.to {
    invariant routes.size == gap.to + 1
      and every joist, route in routes { can_start(route, draft, gap.row, joist, gap.to) }
    invariant every wanted, best in best_by_length {
      if best is some(found) { draft.can_give(wanted, found.pick) }
    }

    routes[from].cost = (gap.to - from) * bare_bay_cost
    for to in from + min_bays..=gap.to {
      if 0 < gap.to - to < min_bays { continue }
      length = draft.deck.measure(Span { ..gap, from, to })
      if not best_by_length.has(length) {
        best_by_length[length] = best_pick(draft, woods, length, style)
      }

      wood = best_by_length[length] else break
      cost = wood.cost + style.piece_cost + joint_costs[to] + routes[to].cost
      if cost < routes[from].cost {
        routes[from] = Route { cost, first: Step { to, pick: wood.pick } }
      }
    }
  }

  routes[gap.from]
}

// Positions in the draft's woods. Wood of one length is all alike, and a large pile has few
// lengths.
fn one_of_each_length(draft: Draft) -> List<Size> {
  var lengths = Set<Int>(), positions = List<Size>()
  for position, wood in draft.woods {
    if lengths.has(wood.left()) { continue }
    lengths.add(wood.left())
    positions.push(position)
  }

  positions
}

fn best_pick(draft: Draft, woods: [Size], length: Int, style: Style) -> Priced? {
  claim if result is some(found) { draft.can_give(length, found.pick) }

  var best: Priced? = none
  for position in woods {
    wood = draft.woods[position]
    if wood.left() < length { continue }

    // What wood has beyond a whole number of bays is lost however it's used.
    cost = waste(draft, wood.left() - length, style) - wood.left() % draft.deck.spacing
    if cost < (best?.cost else Int.max_value()) { best = Priced { pick: :have(position), cost } }
  }

  for offer in draft.offers {
    if offer.length < length { continue }

    extra = worth(draft, offer) - offer.length + offer.length * style.buying_percent / 100
    cost = waste(draft, offer.length - length, style) + extra
    if cost < (best?.cost else Int.max_value()) { best = Priced { pick: :buy(offer), cost } }
  }

  best
}

// How much is likely to be lost of the wood that a piece doesn't need.
fn waste(draft: Draft, spare: Int, style: Style) -> Int {
  offcut = spare - draft.deck.kerf
  if draft.deck.is_scrap(offcut) { return spare }
  offcut % draft.deck.spacing + offcut * style.offcut_percent / 100
}

// The most wood that an offer's price could buy, which makes a price comparable with a waste.
pub fn worth(draft: Draft, offer: Offer) -> Int {
  draft.offers.map(other => other.length * offer.price.units / other.price.units).max() else 0
}
