// Fills a plan's gaps, by drafting many layouts in different styles and laying the best of them.
//
// A layout is flawless if it has no gap and no new flag. There are three stages, and a later one is
// only tried if there's no flawless layout yet:
//
// 1. The pile alone, row by row and then every other row first. It's the whole search when nothing
//    is for sale, so nothing is bought for a deck that would be flawless without the store.
// 2. The pile and the store, with one cautious attempt more if all the others leave a gap.
// 3. On a bare deck, two kinds of row by turns, if new boards can make such a pattern.
//
// If none is flawless, the layout that costs least in stage 2 is laid, or in stage 1 if nothing is
// for sale. search.stet makes one attempt at one gap, and pattern.stet finds the two kinds of row.
import ./deck { Span }
import ./draft { Draft, Wood, only_adds }
import ./lengths { foot }
import ./pattern
import ./plan { Plan }
import ./search { Style, Tactic }
import ./store { Offer }
import ./stretches

const most_attempts = 120

// A larger job gets fewer attempts, so that none keeps the page busy for long.
const work_limit = 6_000_000

// Roughly, as when a 14' board covers ten bays of 16".
const bays_per_board = 10

// Each piece is another joint to cut and fasten, which is worth this much wood to avoid.
const piece_cost = foot

// The same plan always gets the same answer.
pub fn filled(plan: Plan, offers: [Offer]) -> Plan {
  claim succeeds
  claim if succeeds { only_adds(plan, result, offers) }

  var finished = copy plan
  best_draft(plan, offers).lay_on(edit finished)
  finished
}

// The stages

fn best_draft(plan: Plan, offers: [Offer]) -> Draft {
  claim result.suits(plan) and every offer in result.offers { offers.has(offer) }

  pile_alone = Setup(plan, [])
  is_store_closed = not offers.any(offer => offer.is_sold)
  if is_store_closed or pile_alone.has_enough_wood() {
    draft = from_pile(pile_alone)
    if is_store_closed or pile_alone.is_flawless(draft) { return draft }
  }

  with_store = Setup(plan, offers)
  draft = from_pile_and_store(with_store)
  if with_store.is_flawless(draft) or not plan.pieces.is_empty() { return draft }

  by_turns(with_store) else draft
}

fn from_pile(setup: Setup) -> Draft {
  claim setup.leads_to(result)

  drafts = setup.attempts(:free)
  if setup.best_flawless(drafts) is some(draft) { return draft }

  // Going row by row can use up the long boards early, when every other row needs one.
  if setup.has_enough_wood() {
    again = setup.second_try(setup.gaps.sorted_by(gap => gap.row % 2))
    if setup.best_flawless(again.attempts(:free)) is some(draft) { return draft }
  }

  least_costly(drafts)
}

fn from_pile_and_store(setup: Setup) -> Draft {
  claim setup.leads_to(result)

  var drafts = setup.attempts(:free)

  // Each of those may have counted on a board twice, and been left with a gap that nothing fits.
  if drafts.all(draft => not setup.is_covered_by(draft)) {
    drafts.push(setup.attempt(Style(0), :cautious))
  }

  least_costly(drafts)
}

// Stage 2's cheapest first row may be one that no row can lie beside.
fn by_turns(setup: Setup) -> Draft? {
  claim if result is some(draft) { setup.leads_to(draft) }

  rows = try pattern.cheapest(setup.blank.deck, setup.blank.offers)
  drafts = setup.second_try(setup.gaps).attempts(:patterned(rows))
  setup.best_flawless(drafts) else panic("the store can cover a pattern, with no flag")
}

// Making attempts

// What a stage starts from: a draft with no pieces, the gaps in the order that they're filled, and
// a style for each attempt.
type Setup { blank: Draft, gaps: List<Span>, styles: List<Style> }
  claim every later, gap in @gaps {
    @blank.deck.has(gap)
      and @blank.is_bare(gap)
      and every earlier in 0..later { not @gaps[earlier].overlaps(gap) }
  }

fn Setup.new(plan: Plan, offers: [Offer]) -> Setup {
  claim every draft: Draft {
    if result.leads_to(draft) {
      draft.suits(plan) and every offer in draft.offers { offers.has(offer) }
    }
  }

  (blank, gaps) = (Draft(plan, offers), stretches.gaps(plan))
  styles = List.filled_by(attempt_count(blank, gaps), seed => Style(seed))
  Setup { blank, gaps, styles }
}

spec fn Setup.leads_to(self, draft: Draft) -> Bool { draft.adds_only_in(@gaps, @blank) }

// An attempt lays a piece every few bays, and looks through all the draft's wood for each. That's
// the pile, and the boards that it has bought so far. So its work goes as the bays times the wood.
fn attempt_count(blank: Draft, gaps: [Span]) -> Int {
  bare_bays = bays_in(gaps)
  work = 1 + bare_bays * (blank.woods.size + bare_bays / bays_per_board)
  (work_limit / work).clamp(1, most_attempts)
}

// A second try mustn't double the wait, so it has a quarter of the styles.
fn Setup.second_try(self, gaps: [Span]) -> Setup {
  proved require is_permutation(gaps, @gaps)
  claim every draft: Draft {
    if result.leads_to(draft) { @leads_to(draft) }
  }

  Setup { blank: @blank, gaps, styles: @styles[..@styles.size.ceil_div(4)] }
}

fn Setup.attempts(self, tactic: Tactic) -> List<Draft> {
  claim every draft in result { @leads_to(draft) }

  @styles.map(style => @attempt(style, tactic))
}

fn Setup.attempt(self, style: Style, tactic: Tactic) -> Draft {
  claim @leads_to(result)

  var draft = copy @blank
  for gap in @gaps { search.cover(edit draft, gap, style, tactic) }

  draft
}

fn Setup.has_enough_wood(self) -> Bool {
  @blank.woods.sum(wood => wood.length) >= @gaps.sum(gap => @blank.deck.measure(gap))
}

// Judging them

fn bays_in(spans: [Span]) -> Int { spans.sum(span => span.to - span.from) }

fn Setup.is_covered_by(self, draft: Draft) -> Bool {
  draft.woods.sum(wood => bays_in(wood.spans)) == bays_in(@gaps)
}

fn Setup.is_flawless(self, draft: Draft) -> Bool {
  @is_covered_by(draft) and draft.flag_count() == @blank.flag_count()
}

fn Setup.best_flawless(self, drafts: [Draft]) -> Draft? {
  drafts.filter(draft => @is_flawless(draft)).min_by(draft => cost_of(draft))
}

fn least_costly(drafts: [Draft]) -> Draft {
  drafts.min_by(draft => cost_of(draft)) else panic("there's at least one attempt")
}

fn cost_of(draft: Draft) -> Int {
  in_use = draft.woods.filter(wood => not wood.spans.is_empty())
  in_use.sum(wood => wood_cost(draft, wood) + wood.spans.sum(span => span_cost(draft, span)))
}

// Wood on hand is paid for, so it only costs half of what's cut off it and left over.
fn wood_cost(draft: Draft, wood: Wood) -> Int {
  proved require draft.woods.has(wood)

  if wood.id is none { search.worth(draft, draft.offer_for(wood)) } else { wood.left() / 2 }
}

fn span_cost(draft: Draft, span: Span) -> Int {
  piece_cost
    + search.joint_cost(draft, span.row, span.to)
    - (span.to - span.from) * search.bare_bay_cost
}
