// A dialog for correcting the length of a board on hand, and the button that opens it.
import browser
import widgets/dialog
import widgets/toasts
import /site/src/job
import /site/src/measuring
import /site/src/rules/cuts { BoardAccount, board_name }
import /site/src/rules/lengths { in_feet }
import /site/src/rules/lumber { BoardLength }
import /site/src/words

pub view LengthEditor(account: BoardAccount) {
  var is_open = false

  <button
    class="link small screen-only"
    aria-label="Correct its length, board {board_name(account.id)}"
    data-part-of-plan=""
    on.click={
      measuring.take_effect()
      @is_open = true
    }
  >
    "Correct its length"
  </button>
  if @is_open {
    <LengthDialog account={account} on.close={@is_open = false}/>
  }
}

view LengthDialog(account: BoardAccount, on.close) {
  var typed = in_feet(account.board.length)
  var problem: Text? = none

  fn submit() {
    @problem = correct_typed(account, @typed)
    if @problem is none { on.close() }
  }

  title = "Correct board {board_name(account.id)}"

  <dialog.Dialog aria-label={title} on.close={on.close()}>
    <form class="stack" on.submit={submit()}>
      <hgroup>
        <h2>{title}</h2>
        <p>"Give the whole board's length, including anything that's been cut from it."</p>
      </hgroup>
      <label>
        "True length"
        <input autofocus autocomplete="off" value={edit @typed} on.focus={select_all()}/>
      </label>
      if @problem is some(message) { <p class="alert danger" role="alert">{message}</p> }
      <footer>
        <button type="button" on.click={on.close()}>"Cancel"</button>
        <button class="primary">"Correct"</button>
      </footer>
    </form>
  </dialog.Dialog>
}

// So that what's typed replaces the present length.
fn select_all() {
  field = document.active_element?.as<HTMLInputElement>() else return
  field.select()
}

// Returns what's wrong with the entry, if anything is.
fn correct_typed(account: BoardAccount, typed: Str) -> Text? {
  parsed = lengths.parse(typed, :feet) else return words.not_a_length(typed)
  length = BoardLength.of(parsed) else return words.board_range()
  if length == account.board.length { return none }

  var changed = copy job.plan
  removed = changed.correct_length(account.id, length) catch refusal {
    cut = account.parts[0].cuts.filter(it => it.is_ticked)
    reason = words.explain(refusal, job.deck)
    return if cut.is_empty() { reason } else { "{reason} That includes {words.numbers(cut)}." }
  }

  var news = "Board {board_name(account.id)} is now {in_feet(length)}."
  if not removed.is_empty() {
    lost = account.cuts().filter(cut => removed.any(piece => piece.span == cut.span))
    verb = if lost.size == 1 { "was" } else { "were" }
    news += " {words.numbers(lost)} {verb} removed, for lack of wood."

    // The news is under the drawing, which is usually out of sight from here.
    toasts.show(news, kind: :warning, duration: 10s)
  }

  job.set_plan(changed, news)
  none
}
