// The things that someone does to the boards on hand.
import widgets/toasts
import ./job
import ./rules/cuts { BoardAccount, board_name }
import ./rules/lengths { in_feet }
import ./rules/lumber { BoardLength }
import ./rules/pile { Bundle }
import ./words

// This keeps a slip of the finger from making the page crawl.
const most_boards = 1000

pub live bundles = pile.bundles(job.plan)
pub live board_count = @bundles.sum(bundle => bundle.count)
pub live is_full = @board_count >= most_boards

// Returns what's wrong with the entry, if anything is.
pub fn add_typed(typed_length: Str, typed_count: Str) -> Text? {
  length = read_length(typed_length) catch bad { return bad.reason }

  count = typed_count.trim().to_int() else 0
  if count < 1 { return "Say how many boards, as a whole number from 1 up." }
  if count > most_boards - @board_count { return "The pile holds {most_boards} boards at most." }
  add(length, count)
  none
}

pub fn add(length: BoardLength, count: Int) {
  var changed = copy job.plan
  for _ in 0..count { changed.add_board(length) }
  job.set_plan(changed, "Added {count} × {in_feet(length)} to the pile.")
}

pub fn discard_one(bundle: Bundle) {
  var changed = copy job.plan
  changed.discard_board(bundle.unused.max() else return)
  job.set_plan(changed, "Took 1 × {in_feet(bundle.length)} out of the pile.")
}

// Returns what's wrong with the entry, if anything is.
pub fn correct_typed(account: BoardAccount, typed: Str) -> Text? {
  length = read_length(typed) catch bad { return bad.reason }
  if length == account.board.length { return none }

  var changed = copy job.plan
  removed = changed.correct_length(account.id, length) catch refusal {
    cut = account.parts[0].cuts.filter(it => it.is_ticked)
    reason = words.explain(refusal, job.deck)
    return if cut.is_empty() { reason } else { "{reason} That includes {words.numbers(cut)}." }
  }

  var news = "Board {board_name(account.id)} is now {in_feet(length)}."
  if not removed.is_empty() {
    lost = account.cuts().filter(cut => removed.any(piece => piece.span == cut.span))
    verb = if lost.size == 1 { "was" } else { "were" }
    news += " {words.numbers(lost)} {verb} removed, for lack of wood."

    // The news is under the drawing, which is usually out of sight from Board by board.
    toasts.show(news, kind: :warning, duration: 10s)
  }

  job.set_plan(changed, news)
  none
}

type BadLength { reason: Text }

fn read_length(typed: Str) -> BoardLength {
  length = lengths.parse(typed, :feet) else fail BadLength { reason: words.not_a_length(typed) }
  BoardLength.of(length) else fail BadLength { reason: words.board_range() }
}
