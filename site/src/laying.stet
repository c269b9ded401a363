// The things that someone does to the pieces on the deck.
import ./job
import ./rules/choices { Choice }
import ./rules/cuts { wood_name }
import ./rules/deck { Joist, Span }
import ./rules/joints { Flag }
import ./rules/lengths { in_feet }
import ./rules/lumber { WoodId }
import ./rules/moves { Move }
import ./rules/plan { Plan }
import ./rules/planner
import ./rules/stretches
import ./selection
import ./words

// Covers the selected gap, or as much of it as the wood reaches, or else swaps the selected piece.
// The wood is looked up again, since a measurement may have changed it since it was `seen`.
pub fn pick(seen: Choice) {
  target = selection.stretch else return
  choice = choices.renewed(seen, job.plan, selection.wood) else return
  outcome = choice.outcome else return

  var plan = copy job.plan
  wood = choices.pick(edit plan, target, choice.source, outcome)

  laid = "Laid {in_feet(outcome.length)} in row {outcome.span.row + 1}."
  job.set_plan(plan, "{laid} {whats_left(plan, wood)}")
  if target.wood is none { selection.select(next_gap(target.span)) }
}

// What's left of this gap, or else the first gap after it.
fn next_gap(covered: Span) -> Span? {
  job.gaps.first_where(gap => (gap.row, gap.to) > (covered.row, covered.from))
}

pub fn remove_selected() {
  target = selection.stretch else return
  wood = target.wood else return

  var plan = copy job.plan
  plan.remove(target.span) catch refusal { return job.refuse(words.explain(refusal, job.deck)) }
  job.set_plan(plan, "Removed a piece from row {target.span.row + 1}. {whats_left(plan, wood)}")
}

pub fn remove_every_piece() {
  laid = job.plan
  bare = laid.moved_to(laid.deck, piece => piece.is_ticked)
  kept = if bare.is_sawing() {
    "Only what's been cut stays"
  } else {
    "Every board on hand is whole again"
  }

  job.set_plan(bare, "{kept}, and there's nothing to buy. {words.undo_hint}")
  selection.select(none)
}

pub fn fill_the_rest() {
  plan = planner.filled(job.plan, job.offers)
  laid = plan.pieces.size - job.plan.pieces.size
  ending = if stretches.gaps(plan).is_empty() {
    "The deck is covered."
  } else {
    "No wood was found for the gaps that are left."
  }

  job.set_plan(plan, "Laid {laid.with_noun("piece", "pieces")}. {ending}")
  selection.select(none)
}

// Moves the end of a piece that's on `joist`, and keeps that piece selected.
pub fn move_end(span: Span, joist: Joist, to: Joist) {
  move = moves.move_joint(job.plan, span.row, joist, to) catch refusal {
    return job.refuse(words.explain(refusal, job.deck))
  }

  make(move)
  selection.select(moves.with_end_moved(span, joist, to))
}

pub fn stagger(flag: Flag) {
  move = moves.stagger(job.plan, flag, job.offers) else return job.refuse(why_stuck(flag))
  make(move)
}

fn why_stuck(flag: Flag) -> Text {
  in_the_way = [(Int(flag.row), flag.joist), (flag.row + 1, flag.next_joist)].filter_map(
    ((row, joist)) => moves.cut_piece_at(job.plan, row, joist)
  )

  match in_the_way {
    [upper, lower] =>
      "Neither joint can move, since #{upper.number} and #{lower.number} are already cut."
    [piece] => "#{piece.number} is already cut, and the other joint can't move clear."
    else => "Neither joint can move clear. Remove a piece, and try again."
  }
}

fn make(move: Move) {
  var news = "Moved a joint in row {move.row + 1} to joist {move.to + 1}."
  if move.new_wood is some(wood) {
    named = words.named_wood(wood, move.plan.boards[wood.board])
    news += " The piece that grew now comes from {words.kind_of(wood)} {named}."
  }

  job.set_plan(move.plan, news)
}

fn whats_left(plan: Plan, wood: WoodId) -> Text {
  name = "{if wood.part == 0 { "Board" } else { "Offcut" }} {wood_name(wood)}"
  leftover = plan.leftover(wood)
  if not plan.boards.has(wood.board) { return "{name} is off the shopping list." }
  if not plan.is_in_use(wood.board) { return "{name} is whole again." }
  if leftover == 0 { return "{name} is used up." }
  "{name} has {in_feet(leftover)} left in the pile."
}
