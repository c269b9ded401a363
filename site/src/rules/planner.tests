import random
import ./choices
import ./deck { Deck }
import ./example
import ./helpers { own, plan_with, span, with_room }
import ./joints
import ./lengths { inch }
import ./lumber { BoardLength }
import ./shopping
import ./store { usual_offers }
import ./stretches { End, Stretch }

fn bought(plan: Plan) -> List<Int> {
  plan.boards.values().filter(board => board.origin == :to_buy).map(board => board.length / foot)
}

test "the example is finished with no new flags, and no more wood than it's short of" {
  plan = filled(example.project().plan, usual_offers())
  expect stretches.gaps(plan).is_empty() and joints.flags(plan).size == 1

  // The deck takes 468 bays of wood. The pile had 356, and has lost 2 to the saw, so it's 114
  // short, or 152 feet.
  expect bought(plan).sum() == 152
}

test "nothing is bought while the pile will do" {
  plan = filled(plan_with([16, 16, 12, 12, 8, 8], Deck { width: 16 * inch }), usual_offers())
  expect stretches.gaps(plan).is_empty() and joints.flags(plan).is_empty()
  expect bought(plan).is_empty()
}

test "nor is anything bought for a job that's too large for a second attempt" {
  deck = Deck { length: 60 * foot, width: 20 * foot, spacing: 8 * inch }
  plan = filled(plan_with(List.filled(600, 9), deck), usual_offers())
  expect stretches.gaps(plan).is_empty() and joints.flags(plan).is_empty()
  expect bought(plan).is_empty()
}

test "a row that one board can cover gets no joint" {
  plan = filled(plan_with([], Deck { length: 11 * foot, width: foot }), usual_offers())
  expect bought(plan) == [12, 12, 12] and plan.pieces.size == 3
}

test "with nothing for sale, the pile goes as far as it can" {
  closed = usual_offers().map(offer => Offer { ..offer, is_sold: false })
  plan = filled(plan_with([12, 12, 8]), closed)
  expect plan.pieces.sum(piece => plan.deck.measure(piece.span)) == 32 * foot
}

// Five rows are enough for a row to have two neighbors on each side.
test "any deck is covered, whatever the pile" (deck: Deck, lengths: List<BoardLength>) {
  set_time_limit(120s)

  var start = Plan(with_room(deck, 5))
  for length in lengths { start.add_board(length) }

  expect stretches.gaps(filled(start, usual_offers())).is_empty()
}

test "only a length that's for sale is bought, even if another would be cheaper" {
  offers = usual_offers().map(offer => Offer { ..offer, is_sold: offer.length == 20 * foot })
  plan = filled(plan_with([], Deck { length: 11 * foot, width: foot }), offers)
  expect stretches.gaps(plan).is_empty() and bought(plan).all(feet => feet == 20)
}

test "a gap that's too short for a piece is left, and the others are filled" {
  var plan = plan_with([8], Deck { width: foot })
  plan.lay(span(1, 1, 4), :pile(own(0)))
  expect stretches.gaps(filled(plan, usual_offers())) == [span(1, 0, 1)]
}

test "when the wood runs out, the gap that's left is long enough for a piece" {
  // The board would reach across 17 of the 18 bays.
  plan = filled(plan_with([23]), [])
  expect plan.pieces.sum(piece => piece.span.to - piece.span.from) == 17
  expect stretches.gaps(plan).all(gap => plan.deck.allows(gap))
}

test "wood that only fits at the right end of a gap is laid there" {
  // The last bay is 6 inches, so a piece there is 22 inches, and anywhere else it's 32.
  plan = filled(plan_with([2], Deck { length: 12 * foot + 6 * inch, width: foot }), [])
  expect plan.pieces.map(piece => (piece.span.from, piece.span.to)) == [(8, 10)]
}

// Wood that's just long enough for one of the deck's pieces is the likeliest to be overlooked.
test "a gap is only left if the pile has nothing to pick for it, from either end" (
  deck: Deck,
  places: List<(u8, End)>,
) {
  set_time_limit(120s)

  var start = Plan(with_room(deck, 3))
  last = start.deck.last_joist()
  for (size, end) in places {
    bays = min(last, start.deck.min_joists - 1 + size % 3)
    piece = if end == :left { span(0, 0, bays) } else { span(0, last - bays, last) }
    start.add_board(max(foot, start.deck.measure(piece)))
  }

  plan = filled(start, [])
  for gap in stretches.gaps(plan) {
    for end in End.all {
      expect choices.list(plan, [], Stretch { span: gap, wood: none }, end)
        .all(choice => choice.outcome is none)
    }
  }
}

test "a board on hand isn't laid so as to leave a gap that nothing for sale can cover" {
  // Pieces of 6 to 8 feet can cover 20 feet, but not the 10 feet that the whole board would leave.
  deck = Deck { length: 20 * foot, width: foot, spacing: 24 * inch, min_joists: 4 }
  plan = filled(plan_with([10], deck), usual_offers()[..1])
  expect stretches.gaps(plan).is_empty() and plan.is_in_use(0)
}

type FewBays = Int where 0 <= it <= 3
type FewBoards = List<FewBays> where it.size <= 4

// Each piece of a row is as short as it may be, or a bay longer, and the store sells that length.
// So the store can cover the deck, though there are lengths of gap that it can't.
test "a deck that the store can cover is covered, whatever the pile" (
  deck: Deck,
  are_longer: [Bool; 3],
  extra_bays: FewBoards,
) {
  set_time_limit(120s)

  shortest = deck.min_joists - 1
  length = (3 * shortest + are_longer.count(it => it)) * deck.spacing
  var start = Plan(with_room(Deck { ..deck, length: max(4 * foot, length), overhang: 0 }, 2))
  for extra in extra_bays { start.add_board((shortest + 1 + extra) * deck.spacing) }

  offers = [Offer { length: (shortest + 1) * deck.spacing, price: 10 }]
  expect stretches.gaps(filled(start, offers)).is_empty()
}

fn selling(feet: [Int]) -> List<Offer> {
  usual_offers().map(offer => Offer { ..offer, is_sold: feet.has(offer.length / foot) })
}

fn is_done_well(plan: Plan) -> Bool {
  stretches.gaps(plan).is_empty() and joints.flags(plan).is_empty()
}

test "a pile that's enough is used, even if a new board would leave less over" {
  (length, width, pile) = each(
    (12, 16, List.filled(16, 20) + List.filled(39, 8)),
    (14, 10, List.filled(11, 16) + List.filled(22, 8)),
  )

  deck = Deck { length: length * foot, width: width * foot, spacing: 24 * inch }
  plan = filled(plan_with(pile, deck), usual_offers())
  expect is_done_well(plan) and bought(plan).is_empty()
}

// A deck of a size that people build, with a row or two begun, and a pile of two lengths
// that has from one to two times the wood that it takes.
fn job_with_ample_pile(seed: Int) -> Plan {
  var chance = random.new(seed)
  deck = Deck {
    length: (8 + chance.below(13)) * foot,
    width: (3 + chance.below(8)) * foot,
    spacing: [12, 16, 24][chance.below(3)] * inch,
  }

  var plan = Plan(deck)
  for row in 0..chance.below(3) {
    plan.lay(span(row, 0, 2), :pile(own(plan.add_board(8 * foot))))
  }

  lengths = List.filled_by(2, _ => (5 + chance.below(16)) * foot)
  var wanted = deck.row_count() * deck.length * (100 + chance.below(100)) / 100
  while wanted > 0 {
    length = lengths[chance.below(lengths.size)]
    plan.add_board(length)
    wanted -= length
  }

  plan
}

test "nothing is bought if the deck would be covered with no new flag when nothing is for sale" {
  set_time_limit(120s)

  start = job_with_ample_pile(each(0..600))
  from_pile = filled(start, selling([]))
  if stretches.gaps(from_pile).is_empty() and joints.flags(from_pile) == joints.flags(start) {
    plan = filled(start, usual_offers())
    expect bought(plan).is_empty()
    expect stretches.gaps(plan).is_empty() and joints.flags(plan) == joints.flags(start)
  }
}

fn fill_from_short_boards(length: Int, for_sale: [Int]) -> Plan {
  deck = Deck { length: length * foot, spacing: 24 * inch, min_joists: 4 }
  filled(Plan(deck), selling(for_sale))
}

test "joints are staggered when the yard has only short boards, though that costs more" {
  plan = fill_from_short_boards(16, [8, 10, 12])
  expect is_done_well(plan)
  expect shopping.total(shopping.list(plan, usual_offers())) <= 676
  expect is_done_well(fill_from_short_boards(24, [8, 10]))
}

test "a deck whose joints can't be staggered is still covered" {
  plan = fill_from_short_boards(14, [8, 10, 12])
  expect stretches.gaps(plan).is_empty() and joints.flags(plan).size == 25
}

// The joints of every way to cover the rest of a row with pieces up to this long.
fn ways_across(deck: Deck, longest: Int, from: Int) -> List<List<Int>> {
  last = deck.last_joist()

  var ways = List<List<Int>>()
  for to in from + deck.min_joists - 1..=last {
    if deck.measure(span(0, from, to)) > longest { continue }
    if to == last {
      ways.push([])
    } else {
      for rest in ways_across(deck, longest, to) { ways.push([to] + rest) }
    }
  }

  ways
}

fn can_be_laid_by_turns(deck: Deck, offers: [Offer]) -> Bool {
  longest = offers.filter(offer => offer.is_sold).map(offer => Int(offer.length)).max() else 0
  ways = ways_across(deck, longest, 0)
  ways.any(one => {
    ways.any(other => one.all(a => other.all(b => (a - b).abs() >= deck.stagger)))
  })
}

test "a bare deck gets no flag if two kinds of row would do, whatever the prices and the pile" {
  set_time_limit(120s)

  var chance = random.new(each(0..600))
  spacing = [12, 16, 24][chance.below(3)] * inch
  deck = Deck {
    length: (6 + chance.below(12)) * spacing + [0, 0, 5 * inch][chance.below(3)],
    width: foot + chance.below(2 * foot),
    spacing,
    overhang: [0, 0, inch][chance.below(3)],
    min_joists: 3 + chance.below(4),
    stagger: 1 + chance.below(3),
  }

  // Some of the shorter lengths are sold, at prices that may be far apart.
  longest = (8 + 2 * chance.below(4)) * foot
  offers = usual_offers().map(offer => Offer {
    ..offer,
    price: [offer.price, offer.price, 0.01, 1000][chance.below(4)],
    is_sold: offer.length == longest or (offer.length < longest and chance.below(2) == 0),
  })

  pile = List.filled_by(chance.below(2) * chance.below(8), _ => 4 + chance.below(17))
  can_be_laid = can_be_laid_by_turns(deck, offers)
  expect (pattern.cheapest(deck, offers) is not none) == can_be_laid
  if can_be_laid { expect is_done_well(filled(plan_with(pile, deck), offers)) }
}
