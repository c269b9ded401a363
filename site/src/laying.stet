// The things that someone does to the pieces on the deck.
import ./job
import ./rules/choices { Choice }
import ./rules/cuts { board_name }
import ./rules/deck { Span }
import ./rules/lengths { in_feet }
import ./rules/plan { BoardId, Plan }
import ./selection

// Covers the selected gap, or as much of it as the wood reaches, or else swaps the selected piece.
pub fn pick(choice: Choice) {
  target = selection.stretch else return
  outcome = choice.outcome else return

  var plan = copy job.plan
  if target.board is not none { plan.remove(target.span) }
  plan.lay(outcome.span, choice.source)

  piece = plan.piece_on(outcome.span) else panic("the piece was just laid")
  laid = "Laid {in_feet(outcome.length)} in row {outcome.span.row + 1}."
  job.set_plan(plan, "{laid} {whats_left(plan, piece.board)}")
  if target.board is none { selection.select(next_gap(target.span)) }
}

// What's left of this gap, or else the first gap after it.
fn next_gap(covered: Span) -> Span? {
  job.gaps.first_where(gap => (gap.row, gap.to) > (covered.row, covered.from))
}

pub fn remove_selected() {
  target = selection.stretch else return
  board = target.board else return

  var plan = copy job.plan
  plan.remove(target.span)
  job.set_plan(plan, "Removed a piece from row {target.span.row + 1}. {whats_left(plan, board)}")
}

fn whats_left(plan: Plan, id: BoardId) -> Text {
  (name, leftover) = (board_name(id), plan.leftover(id))
  if not plan.boards.has(id) { return "Board {name} is off the shopping list." }
  if not plan.is_cut(id) { return "Board {name} is whole again." }
  if leftover == 0 { return "Board {name} is used up." }
  "Board {name} has {in_feet(leftover)} left in the pile."
}
