// A dialog for saying which boards are on hand, and the button that opens it.
import icons { Icon }
import widgets/dialog
import /site/src/rules/lengths { in_feet }
import /site/src/rules/pile { Bundle }
import /site/src/stocking

live total_length = stocking.bundles.sum(bundle => bundle.count * bundle.length)

pub view PileEditor() {
  var is_open = false

  <button class="link small" on.click={@is_open = true}>"Add or remove"</button>
  if @is_open {
    <dialog.Dialog aria-label="Boards on hand" on.close={@is_open = false}>
      <div class="stack">
        <hgroup>
          <h2>"Boards on hand"</h2>
          <p>
            "{stocking.board_count.with_noun("board", "boards")}, {in_feet(@total_length)} in all"
          </p>
        </hgroup>
        <AddBoards/>
        <ul class="list" tabindex="-1">
          for bundle in stocking.bundles key bundle.length { <BundleRow bundle={bundle}/> }
        </ul>
        <div class="row"><button class="end" on.click={@is_open = false}>"Close"</button></div>
      </div>
    </dialog.Dialog>
  }
}

view AddBoards() {
  var typed_length = ""
  var typed_count = "1"
  var problem: Text? = none

  fn submit() {
    @problem = stocking.add_typed(@typed_length, @typed_count)
    if @problem is not none { return }
    (@typed_length, @typed_count) = ("", "1")
    Window.focus("board-length")
  }

  <form on.submit={submit()}>
    <label>
      "Board length"
      <input
        id="board-length"
        autofocus
        autocomplete="off"
        placeholder={`12' 6"`}
        value={edit @typed_length}
      />
    </label>
    <label>"How many" <input inputmode="numeric" value={edit @typed_count}/></label>
    <button class="primary">"Add"</button>
  </form>
  if @problem is some(message) { <p class="alert danger" role="alert">{message}</p> }
}

view BundleRow(bundle: Bundle) {
  length = in_feet(bundle.length)

  <li>
    <div><strong>{length}</strong><small>"{bundle.count - bundle.unused.size} in use"</small></div>
    <button
      class="icon small"
      aria-label="One fewer {length} board"
      disabled={bundle.unused.is_empty()}
      on.click={stocking.discard_one(bundle)}
    >
      <Icon name={icons.minus}/>
    </button>
    <span class="count">"{bundle.count}"</span>
    <button
      class="icon small"
      aria-label="One more {length} board"
      disabled={stocking.is_full}
      on.click={stocking.add(bundle.length, 1)}
    >
      <Icon name={icons.plus}/>
    </button>
  </li>
}
