// A dialog for saying which boards are on hand, and the button that opens it.
import icons { Icon }
import widgets/dialog
import /site/src/job
import /site/src/rules/lengths { in_feet }
import /site/src/rules/lumber { BoardLength }
import /site/src/rules/pile { Bundle }
import /site/src/words

// This keeps a slip of the finger from making the page crawl.
const most_boards = 1000

live bundles = pile.bundles(job.plan)
live board_count = @bundles.sum(bundle => bundle.count)
live total_length = @bundles.sum(bundle => bundle.count * bundle.length)

pub view PileEditor() {
  var is_open = false

  <button class="link small" on.click={@is_open = true}>"Add or remove"</button>
  if @is_open {
    <dialog.Dialog aria-label="Boards on hand" on.close={@is_open = false}>
      <div class="stack">
        <hgroup>
          <h2>"Boards on hand"</h2>
          <p>"{@board_count.with_noun("board", "boards")}, {in_feet(@total_length)} in all"</p>
        </hgroup>
        <AddBoards/>
        <ul class="list" tabindex="-1">
          for bundle in @bundles key bundle.length { <BundleRow bundle={bundle}/> }
        </ul>
        <div class="row"><button class="end" on.click={@is_open = false}>"Close"</button></div>
      </div>
    </dialog.Dialog>
  }
}

view AddBoards() {
  var typed_length = ""
  var typed_count = "1"
  var problem: Text? = none

  fn submit() {
    @problem = add_typed(@typed_length, @typed_count)
    if @problem is not none { return }
    (@typed_length, @typed_count) = ("", "1")
    Window.focus("board-length")
  }

  <form on.submit={submit()}>
    <label>
      "Board length"
      <input
        id="board-length"
        autofocus
        autocomplete="off"
        placeholder={`12' 6"`}
        value={edit @typed_length}
      />
    </label>
    <label>"How many" <input inputmode="numeric" value={edit @typed_count}/></label>
    <button class="primary">"Add"</button>
  </form>
  if @problem is some(message) { <p class="alert danger" role="alert">{message}</p> }
}

// Returns what's wrong with the entry, if anything is.
fn add_typed(typed_length: Str, typed_count: Str) -> Text? {
  parsed = lengths.parse(typed_length, :feet) else return words.not_a_length(typed_length)
  length = BoardLength.of(parsed) else return words.board_range()

  count = typed_count.trim().to_int() else 0
  if count < 1 { return "Say how many boards, as a whole number from 1 up." }
  if count > most_boards - @board_count { return "The pile holds {most_boards} boards at most." }
  add(length, count)
  none
}

fn add(length: BoardLength, count: Int) {
  var changed = copy job.plan
  for _ in 0..count { changed.add_board(length) }
  job.set_plan(changed, "Added {count} × {in_feet(length)} to the pile.")
}

fn discard_one(bundle: Bundle) {
  var changed = copy job.plan
  changed.discard_board(bundle.unused.max() else return)
  job.set_plan(changed, "Took 1 × {in_feet(bundle.length)} out of the pile.")
}

view BundleRow(bundle: Bundle) {
  length = in_feet(bundle.length)

  <li>
    <div><strong>{length}</strong><small>"{bundle.count - bundle.unused.size} in use"</small></div>
    <button
      class="icon small"
      aria-label="One fewer {length} board"
      disabled={bundle.unused.is_empty()}
      on.click={discard_one(bundle)}
    >
      <Icon name={icons.minus}/>
    </button>
    <span class="count">"{bundle.count}"</span>
    <button
      class="icon small"
      aria-label="One more {length} board"
      disabled={@board_count >= most_boards}
      on.click={add(bundle.length, 1)}
    >
      <Icon name={icons.plus}/>
    </button>
  </li>
}
