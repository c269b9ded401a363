// The things that someone does at the saw.
import widgets/toasts
import ./job
import ./rules/cuts { Cut, board_name, wood_name }
import ./rules/deck { Span }
import ./rules/lengths { in_feet }
import ./words

pub fn set_ticked(span: Span, is_ticked: Bool) {
  cut = job.cut_at(span) else return
  if is_ticked { tick(cut) } else { untick(cut) }
}

fn tick(cut: Cut) {
  var plan = copy job.plan
  plan.tick(cut.span)

  var news = "#{cut.number} is cut, which makes {words.progress(plan)}."
  for id, board in job.plan.boards {
    if plan.boards[id].origin != board.origin { news += " Board {board_name(id)} is now on hand." }
  }

  job.set_plan(plan, news)
}

fn untick(cut: Cut) {
  var plan = copy job.plan
  plan.untick(cut.span)

  var news = "#{cut.number} isn't cut."
  id = plan.pieces.first_where(piece => piece.span == cut.span)?.board else panic("it's still laid")
  if not plan.is_sawn(id) {
    warning = "Board {board_name(id)} counts as on hand and isn't on the shopping list."
    news += " {warning}"

    // The news is under the drawing, which is often out of sight from the cut list.
    toasts.show(warning, kind: :warning)
  }

  if not plan.is_sawing() {
    news += " Nothing is sawn, so the numbers follow the plan again."
  }

  job.set_plan(plan, news)
}

pub fn take_up(span: Span) {
  cut = job.cut_at(span) else return
  var plan = copy job.plan
  offcut = plan.take_up(cut.span)
  job.set_plan(
    plan,
    "Took up #{cut.number}. Mark it {wood_name(offcut)}. It's in the pile, at {in_feet(cut.length)}.",
  )
}

pub fn spoil(span: Span) {
  cut = job.cut_at(span) else return
  var plan = copy job.plan
  plan.spoil(cut.span)
  job.set_plan(plan, "#{cut.number} is spoiled, so its {in_feet(cut.length)} is written off.")
}
