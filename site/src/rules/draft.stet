// A trial layout for a plan's gaps, which is cheap to add to. The one that's chosen is still laid
// by the plan's own rules, and the claims here show that those never refuse it.
import ./deck { Deck, Joist, Span }
import ./joints
import ./lumber { WoodId }
import ./pile { pile }
import ./plan { Plan, Source, wood_in, wood_used }
import ./store { Offer }

// A length of wood and the pieces to cut from it. `id` is none if it has to be bought.
pub data Wood { id: WoodId?, length: Int, used: Int = 0, spans: List<Span> = [] }

pub fn Wood.left(self) -> Int { max(0, @length - @used) }

// `joints` has a list for each row.
pub type Draft {
  pub readonly deck: Deck,
  pub readonly offers: List<Offer>,
  pub readonly woods: List<Wood>,
  joints: List<List<Joist>>,
}
  claim every offer in @offers { offer.is_sold }
  claim every wood in @woods { holds_its_pieces(wood, @deck) }
  claim every wood in @woods { wood.id is not none or store.sells(@offers, wood.length) }
  claim every later in 0..@woods.size {
    every earlier in 0..later { are_separate(@woods[earlier], @woods[later]) }
  }

spec fn length_with_saw_cuts(deck: Deck, spans: [Span]) -> Int {
  spans.sum(span => deck.measure(span) + deck.kerf)
}

spec fn can_all_be_laid(spans: [Span], deck: Deck) -> Bool {
  every later, span in spans {
    deck.allows(span) and every earlier in 0..later { not spans[earlier].overlaps(span) }
  }
}

spec fn holds_its_pieces(wood: Wood, deck: Deck) -> Bool {
  can_all_be_laid(wood.spans, deck)
    and wood.used == length_with_saw_cuts(deck, wood.spans)
    and wood.used <= wood.length + deck.kerf
}

spec fn is_clear_of(spans: [Span], span: Span) -> Bool {
  every other in spans { not other.overlaps(span) }
}

// Two woods are neither the same wood, nor meant for the same part of the deck.
spec fn are_separate(wood: Wood, other: Wood) -> Bool {
  (wood.id is none or wood.id != other.id)
    and every span in other.spans { is_clear_of(wood.spans, span) }
}

pub spec fn Draft.is_bare(self, span: Span) -> Bool {
  every wood in @woods { is_clear_of(wood.spans, span) }
}

pub spec fn is_in_pile(wood: Wood, plan: Plan) -> Bool {
  if wood.id is some(id) { wood.length > 0 and wood.length == wood_in(plan, :pile(id)) }
}

// The draft only counts on wood that the plan has, and keeps off the plan's pieces.
pub spec fn Draft.suits(self, plan: Plan) -> Bool {
  @deck == plan.deck
    and (every wood in @woods { is_in_pile(wood, plan) })
    and (every piece in plan.pieces { @is_bare(piece.span) })
}

// The draft differs from an earlier one only by pieces in `areas`, and by boards bought for them.
pub spec fn Draft.adds_only_in(self, areas: [Span], earlier: Draft) -> Bool {
  @deck == earlier.deck
    and @offers == earlier.offers
    and (every span: Span {
      if earlier.is_bare(span) and is_clear_of(areas, span) { @is_bare(span) }
    })
    and every position, wood in @woods {
      wood.id is none
        or (position < earlier.woods.size
          and wood.id == earlier.woods[position].id
          and wood.length == earlier.woods[position].length)
    }
}

// Either a position in the draft's `woods`, or a board to buy.
pub type Pick = have(Size) | buy(Offer)

pub spec fn Draft.can_give(self, length: Int, pick: Pick) -> Bool {
  match pick {
    :have(position) =>
      position < @woods.size and length <= max(0, @woods[position].length - @woods[position].used)
    :buy(offer) => length <= offer.length and @offers.has(offer)
  }
}

pub fn Draft.new(plan: Plan, offers: [Offer]) -> Draft {
  claim result.suits(plan) and every span: Span { result.is_bare(span) }
  claim every offer in result.offers { offers.has(offer) }

  usable = pile(plan).filter(stock => not plan.deck.is_scrap(stock.length))
  Draft {
    deck: plan.deck,
    offers: offers.filter(offer => offer.is_sold),
    woods: usable.map(stock => Wood { id: stock.wood, length: stock.length }),
    joints: List.filled_by(plan.deck.row_count(), row => joints.in_row(plan, row)),
  }
}

pub fn Draft.add_piece(edit self, span: Span, pick: Pick) {
  proved require @deck.allows(span) and @is_bare(span) and @can_give(@deck.measure(span), pick)
  claim @adds_only_in([span], old self)

  position = match pick {
    :have(found) => found
    :buy(offer) => {
      @woods.push(Wood { id: none, length: offer.length })
      @woods.size - 1
    }
  }

  @woods[position].used += @deck.measure(span) + @deck.kerf
  @woods[position].spans.push(span)
  for joist in [span.from, span.to] {
    if 0 < joist < @deck.last_joist() and not @joints[span.row].has(joist) {
      @joints[span.row].push(joist)
    }
  }
}

pub fn Draft.longest_for_sale(self) -> Int { @offers.map(offer => Int(offer.length)).max() else 0 }

pub fn Draft.longest_wood(self) -> Int {
  max(@longest_for_sale(), @woods.map(wood => wood.left()).max() else 0)
}

// Whether a row that's `rows_away` on either side has a joint less than `bays` from this joist.
pub fn Draft.has_joint_near(self, row: Int, joist: Joist, rows_away: Int, bays: Int) -> Bool {
  [row - rows_away, row + rows_away].any(other => {
    0 <= other < @joints.size and @joints[other].any(joint => (joint - joist).abs() < bays)
  })
}

pub fn Draft.flag_count(self) -> Int {
  var count = 0
  for row in 1..@joints.size {
    for joist in @joints[row] {
      count += @joints[row - 1].count(other => (other - joist).abs() < @deck.stagger)
    }
  }

  count
}

// The cheapest board that holds a new wood's pieces, which may not be the one that was first
// picked.
pub fn Draft.offer_for(self, wood: Wood) -> Offer {
  proved require @woods.has(wood) and wood.id is none
  claim never panics
  claim @offers.has(result) and wood.used <= result.length + @deck.kerf

  store.cheapest(@offers, wood.used - @deck.kerf) else panic("the first pick is long enough")
}

// Every piece and board stays as it was, and any other board is one to buy that the store sells.
pub spec fn only_adds(before: Plan, after: Plan, offers: [Offer]) -> Bool {
  after.deck == before.deck
    and before.pieces.is_prefix_of(after.pieces)
    and (every id, board in before.boards { after.boards.get(id) == board })
    and every id, board in after.boards {
      before.boards.has(id) or (board.origin == :to_buy and store.sells(offers, board.length))
    }
}

pub fn Draft.lay_on(self, edit plan: Plan) {
  proved require @suits(plan)
  claim succeeds
  claim only_adds(old plan, plan, @offers)

  for at, wood in @woods {
    invariant only_adds(old plan, plan, @offers)
    invariant every later in at..@woods.size { is_in_pile(@woods[later], plan) }
    invariant every later in at..@woods.size {
      every span in @woods[later].spans { plan.is_bare(span) }
    }

    source: Source = match wood.id {
      some(id) => :pile(id)
      none => :store(@offer_for(wood).length)
    }

    lay_all(edit plan, wood.spans, source)
  }
}

// Lays the first piece from `wood`, and each of the others from the offcut before it.
fn lay_all(edit plan: Plan, spans: [Span], wood: Source) {
  proved require can_all_be_laid(spans, plan.deck) and every span in spans { plan.is_bare(span) }
  proved require length_with_saw_cuts(plan.deck, spans) <= wood_in(plan, wood) + plan.deck.kerf
  claim succeeds
  claim only_lays(wood, spans, old plan, plan)

  var source = wood
  for at, span in spans {
    invariant only_lays(wood, spans[..at], old plan, plan)
    invariant length_with_saw_cuts(plan.deck, spans[at..]) <= wood_in(plan, source) + plan.deck.kerf
    invariant source == wood or (source is :pile(id) and not (old plan.boards).has(id.board))

    prove length_with_saw_cuts(plan.deck, spans[at + 1..]) >= 0
    prove length_with_saw_cuts(plan.deck, spans[at..])
      == plan.deck.measure(span) + plan.deck.kerf + length_with_saw_cuts(plan.deck, spans[at + 1..])
    spec before = plan
    used = plan.lay(span, source)
    prove every id: WoodId {
      id == used
        or wood_used(plan.deck, plan.pieces, id) == wood_used(before.deck, before.pieces, id)
    }

    source = :pile(used)
  }
}

spec fn only_lays(wood: Source, spans: [Span], before: Plan, after: Plan) -> Bool {
  after.deck == before.deck
    and before.pieces.is_prefix_of(after.pieces)
    and (every piece in after.pieces { before.pieces.has(piece) or spans.has(piece.span) })
    and (every id, board in before.boards { after.boards.get(id) == board })
    and (every id: WoodId {
      wood == :pile(id)
        or not before.boards.has(id.board)
        or wood_used(after.deck, after.pieces, id) == wood_used(before.deck, before.pieces, id)
    })
    and every id, board in after.boards {
      before.boards.has(id) or (board.origin == :to_buy and wood == :store(board.length))
    }
}
