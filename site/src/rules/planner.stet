// Fills a plan's gaps, by drafting many layouts in different styles and laying the best of them.
import ./deck { Span }
import ./draft { Draft, Wood, only_adds }
import ./lengths { foot }
import ./pattern
import ./plan { Plan, keeps_deck_and_pile }
import ./search { Style }
import ./store { Offer }
import ./stretches

const most_attempts = 120

// A larger job gets fewer attempts, so that none keeps the page busy for long.
const work_limit = 6_000_000

// Each piece is another joint to cut and fasten, which is worth this much wood to avoid.
const piece_cost = foot

// The same plan always gets the same answer.
pub fn filled(plan: Plan, offers: [Offer]) -> Plan {
  claim succeeds

  // What was laid before stays as it was.
  claim if succeeds { plan.pieces.is_prefix_of(result.pieces) }
  claim if succeeds { keeps_deck_and_pile(plan, result) }
  claim if succeeds { only_adds(plan, result, offers) }

  var finished = copy plan
  best_draft(plan, offers).lay_on(edit finished)
  finished
}

fn best_draft(plan: Plan, offers: [Offer]) -> Draft {
  claim result.suits(plan) and every offer in result.offers { offers.has(offer) }

  if from_pile_alone(plan) is some(draft) { return draft }

  (blank, gaps) = (Draft(plan, offers), stretches.gaps(plan))
  styles = styles_for(blank, gaps)
  var drafts = attempts(blank, gaps, styles)

  // Each of those may have counted on a board twice, and been left with a gap that nothing fits.
  if not blank.offers.is_empty() and drafts.all(draft => not covers(draft, gaps)) {
    drafts.push(attempt(blank, gaps, Style { ..Style(0), is_cautious: true }))
  }

  prove every draft in drafts { draft.suits(plan) } by { still_suits(draft, blank, gaps, plan) }
  best = drafts.min_by(draft => cost_of(draft)) else panic("there's at least one attempt")
  if is_flawless(best, blank, gaps) or not plan.pieces.is_empty() { return best }

  // The cheapest first row may be one that no row can lie beside.
  by_turns = pattern.cheapest(plan.deck, offers) else return best
  patterned = fewer(styles).map(style => Style { ..style, pattern: by_turns })
  best_flawless(blank, gaps, patterned) else panic("the store can cover a pattern, with no flag")
}

// A layout that needs no new board, and has no gap or new flag. This makes every attempt that
// `best_draft` would make with nothing for sale, so an open store can't hide one that works.
fn from_pile_alone(plan: Plan) -> Draft? {
  claim if result is some(draft) { draft.suits(plan) and draft.offers.is_empty() }

  (blank, gaps) = (Draft(plan, []), stretches.gaps(plan))
  if blank.woods.sum(wood => wood.length) < gaps.sum(gap => plan.deck.measure(gap)) { return none }

  styles = styles_for(blank, gaps)
  if best_flawless(blank, gaps, styles) is some(draft) { return draft }

  // Going row by row can use up the long boards early, when every other row needs one.
  best_flawless(blank, gaps.sorted_by(gap => gap.row % 2), fewer(styles))
}

fn best_flawless(blank: Draft, gaps: [Span], styles: [Style]) -> Draft? {
  proved require can_be_filled(gaps, blank)
  claim if result is some(draft) { draft.adds_only_in(gaps, blank) }

  attempts(blank, gaps, styles)
    .filter(draft => is_flawless(draft, blank, gaps))
    .min_by(draft => cost_of(draft))
}

fn styles_for(blank: Draft, gaps: [Span]) -> List<Style> {
  bare_bays = bays_in(gaps)
  work = 1 + bare_bays * (blank.woods.size + bare_bays / 10)
  List.filled_by((work_limit / work).clamp(1, most_attempts), seed => Style(seed))
}

// A second try mustn't double the wait.
fn fewer(styles: [Style]) -> [Style] { styles[..styles.size.ceil_div(4)] }

fn attempts(blank: Draft, gaps: [Span], styles: [Style]) -> List<Draft> {
  proved require can_be_filled(gaps, blank)
  claim every draft in result { draft.adds_only_in(gaps, blank) }

  styles.map(style => attempt(blank, gaps, style))
}

spec fn can_be_filled(gaps: [Span], blank: Draft) -> Bool {
  every later, gap in gaps {
    blank.deck.has(gap)
      and blank.is_bare(gap)
      and every earlier in 0..later { not gaps[earlier].overlaps(gap) }
  }
}

fn attempt(blank: Draft, gaps: [Span], style: Style) -> Draft {
  proved require can_be_filled(gaps, blank)
  claim result.adds_only_in(gaps, blank)

  var draft = copy blank
  for gap in gaps { search.cover(edit draft, gap, style) }

  draft
}

proof fn still_suits(draft: Draft, blank: Draft, gaps: [Span], plan: Plan) {
  require blank.suits(plan) and draft.adds_only_in(gaps, blank)
  require every piece in plan.pieces {
    every gap in gaps { not gap.overlaps(piece.span) }
  }

  claim draft.suits(plan)
}

fn bays_in(spans: [Span]) -> Int { spans.sum(span => span.to - span.from) }

fn covers(draft: Draft, gaps: [Span]) -> Bool {
  draft.woods.sum(wood => bays_in(wood.spans)) == bays_in(gaps)
}

fn is_flawless(draft: Draft, blank: Draft, gaps: [Span]) -> Bool {
  covers(draft, gaps) and draft.flag_count() == blank.flag_count()
}

fn cost_of(draft: Draft) -> Int {
  in_use = draft.woods.filter(wood => not wood.spans.is_empty())
  in_use.sum(wood => wood_cost(draft, wood) + wood.spans.sum(span => span_cost(draft, span)))
}

// Wood on hand is paid for, so it only costs half of what's cut off it and left over.
fn wood_cost(draft: Draft, wood: Wood) -> Int {
  proved require draft.woods.has(wood)

  if wood.id is none { search.worth(draft, draft.offer_for(wood)) } else { wood.left() / 2 }
}

fn span_cost(draft: Draft, span: Span) -> Int {
  piece_cost
    + search.joint_cost(draft, span.row, span.to)
    - (span.to - span.from) * search.bare_bay_cost
}
