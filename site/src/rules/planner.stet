// Fills a plan's gaps, by drafting many layouts in different styles and laying the best of them.
import ./deck { Span }
import ./draft { Draft, Wood }
import ./lengths { foot }
import ./plan { Plan }
import ./search { Style }
import ./store { Offer }
import ./stretches

const most_attempts = 120

// A larger job gets fewer attempts, so that none keeps the page busy for long.
const work_limit = 6_000_000

// Each piece is another joint to cut and fasten, which is worth this much wood to avoid.
const piece_cost = foot

// The same plan always gets the same answer.
pub fn filled(plan: Plan, offers: [Offer]) -> Plan {
  // What was laid before stays as it was.
  claim if succeeds { plan.pieces.is_prefix_of(result.pieces) }

  var finished = copy plan
  best_draft(plan, offers).lay_on(edit finished)
  finished
}

fn best_draft(plan: Plan, offers: [Offer]) -> Draft {
  (blank, gaps) = (Draft(plan, offers), stretches.gaps(plan))
  bare_bays = gaps.sum(gap => gap.to - gap.from)
  work = 1 + bare_bays * (blank.woods.size + bare_bays / 10)

  drafts = List.filled_by((work_limit / work).clamp(1, most_attempts), seed => {
    var draft = copy blank
    for gap in gaps { search.cover(edit draft, gap, Style(seed)) }
    draft
  })

  drafts.min_by(draft => cost_of(draft)) else panic("there's at least one attempt")
}

fn cost_of(draft: Draft) -> Int {
  in_use = draft.woods.filter(wood => not wood.spans.is_empty())
  in_use.sum(wood => wood_cost(draft, wood) + wood.spans.sum(span => span_cost(draft, span)))
}

// Wood on hand is paid for, so it only costs half of what's cut off it and left over.
fn wood_cost(draft: Draft, wood: Wood) -> Int {
  if wood.board is none { search.worth(draft, draft.offer_for(wood)) } else { wood.left() / 2 }
}

fn span_cost(draft: Draft, span: Span) -> Int {
  piece_cost
    + search.joint_cost(draft, span.row, span.to)
    - (span.to - span.from) * search.bare_bay_cost
}
