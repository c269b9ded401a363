// A trial layout for a plan's gaps. It's cheap to add to, and nothing is trusted to it, since the
// one that's chosen still has to be laid by the plan's own rules.
import ./deck { Deck, Joist, Span }
import ./joints
import ./pile { pile }
import ./plan { BoardId, Plan, Source }
import ./store { Offer }

// A length of wood and the pieces to cut from it. `board` is none if it has to be bought.
pub data Wood { board: BoardId?, length: Int, used: Int = 0, spans: List<Span> = [] }

pub fn Wood.left(self) -> Int { max(0, @length - @used) }

// `joints` has a list for each row.
pub data Draft { deck: Deck, offers: List<Offer>, woods: List<Wood>, joints: List<List<Joist>> }

// Either a position in the draft's `woods`, or a board to buy.
pub type Pick = have(Size) | buy(Offer)

pub fn Draft.new(plan: Plan, offers: [Offer]) -> Draft {
  usable = pile(plan).filter(stock => not plan.deck.is_scrap(stock.length))
  Draft {
    deck: plan.deck,
    offers: offers.filter(offer => offer.is_sold),
    woods: usable.map(stock => Wood { board: stock.board, length: stock.length }),
    joints: List.filled_by(plan.deck.row_count(), row => joints.in_row(plan, row)),
  }
}

pub fn Draft.cut(edit self, span: Span, pick: Pick) {
  position = match pick {
    :have(found) => found
    :buy(offer) => {
      @woods.push(Wood { board: none, length: offer.length })
      @woods.size - 1
    }
  }

  @woods[position].used += @deck.measure(span) + @deck.kerf
  @woods[position].spans.push(span)
  if span.to < @deck.last_joist() { @joints[span.row].push(span.to) }
}

// Whether a row that's `rows_away` on either side has a joint less than `bays` from this joist.
pub fn Draft.has_joint_near(self, row: Int, joist: Joist, rows_away: Int, bays: Int) -> Bool {
  [row - rows_away, row + rows_away].any(other => {
    0 <= other < @joints.size and @joints[other].any(joint => (joint - joist).abs() < bays)
  })
}

// The cheapest board that holds a new wood's pieces, which may not be the one that was first
// picked.
pub fn Draft.offer_for(self, wood: Wood) -> Offer {
  store.cheapest(@offers, wood.used - @deck.kerf) else panic("the first pick is long enough")
}

pub fn Draft.lay_on(self, edit plan: Plan) {
  claim (old plan.pieces).is_prefix_of(plan.pieces)

  for wood in @woods {
    var source: Source = match wood.board {
      some(id) => :pile(id)
      none => :store(@offer_for(wood).length)
    }

    for span in wood.spans { source = :pile(plan.lay(span, source)) }
  }
}
