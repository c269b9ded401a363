// The stretch that's being worked on, and the wood that could go there.
import ./job
import ./rules/choices
import ./rules/deck { Span }
import ./rules/plan { Source }
import ./rules/stretches { End, Stretch }

// The selection is kept as a place on the deck, so that it still means something after the pieces
// there have changed.
var place: Span? = none
var pointed_at: Source? = none

// The end of a gap that the next piece is laid against.
pub var start = End.left

pub live stretch = stretch_at(@place) else first_gap()

pub live cut = if @stretch is some(selected) { job.cut_at(selected.span) } else { none }

// What wood is picked for. A cut piece can't be swapped.
pub live target = if @cut?.is_ticked == true { none } else { @stretch }
pub live wood = choices.list(job.plan, job.offers, @target, @start)
pub live preview = @wood.first_where(choice => @pointed_at == choice.source)?.outcome

fn stretch_at(wanted: Span?) -> Stretch? {
  span = try wanted
  if span.row >= job.deck.row_count() { return none }
  stretches.in_row(job.plan, span.row).first_where(other => other.span.overlaps(span))
}

fn first_gap() -> Stretch? { Stretch { span: try job.gaps.first(), wood: none } }

// With none, the selection is the first gap.
pub fn select(span: Span?) {
  @place = span
  @pointed_at = none
}

// A covered deck has no gap to fall back on, and the keyboard needs somewhere to start from.
pub fn select_if_none(span: Span) {
  if @stretch is none { select(span) }
}

pub fn point_at(source: Source?) { @pointed_at = source }

pub fn start_from(end: End) { @start = end }
