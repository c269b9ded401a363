// A dialog for correcting the length of a board on hand, and the button that opens it.
import browser
import widgets/dialog
import /site/src/pressing { PlanButton }
import /site/src/rules/cuts { BoardAccount, board_name }
import /site/src/rules/lengths { in_feet }
import /site/src/stocking

pub view LengthEditor(account: BoardAccount) {
  var is_open = false

  <PlanButton
    subject={:board(account.id)}
    class="link small screen-only"
    aria-label="Correct its length, board {board_name(account.id)}"
    on.press={@is_open = true}
  >
    "Correct its length"
  </PlanButton>
  if @is_open {
    <LengthDialog account={account} on.close={@is_open = false}/>
  }
}

view LengthDialog(account: BoardAccount, on.close) {
  var typed = in_feet(account.board.length)
  var problem: Text? = none

  fn submit() {
    @problem = stocking.correct_typed(account, @typed)
    if @problem is none { on.close() }
  }

  title = "Correct board {board_name(account.id)}"

  <dialog.Dialog aria-label={title} on.close={on.close()}>
    <form class="stack" on.submit={submit()}>
      <hgroup>
        <h2>{title}</h2>
        <p>"Give the whole board's length, including anything that's been cut from it."</p>
      </hgroup>
      <label>
        "True length"
        <input autofocus autocomplete="off" value={edit @typed} on.focus={select_all()}/>
      </label>
      if @problem is some(message) { <p class="alert danger" role="alert">{message}</p> }
      <footer>
        <button type="button" on.click={on.close()}>"Cancel"</button>
        <button class="primary">"Correct"</button>
      </footer>
    </form>
  </dialog.Dialog>
}

// So that what's typed replaces the present length.
fn select_all() {
  field = document.active_element?.as<HTMLInputElement>() else return
  field.select()
}
