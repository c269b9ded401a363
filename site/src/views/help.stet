// A dialog that says how to use the page, and the button that opens it.
import icons { Icon }
import widgets/dialog
import widgets/shortcuts
import /site/src/keys

pub view Help() {
  var is_open = false

  <button class="ghost icon" aria-label="Help" data-tip="Help" on.click={@is_open = true}>
    <Icon name={icons.circle_question_mark}/>
  </button>
  if @is_open {
    <dialog.Dialog aria-label="How it works" on.close={@is_open = false}>
      <div class="stack">
        <h2 tabindex="-1" autofocus style.outline="none">"How it works"</h2>
        <ol>
          <li>"Enter the size of the deck's frame. The boards run along its length."</li>
          <li>"Add the boards that you have on hand."</li>
          <li>
            "Select a gap, and pick wood for it. That's cut back to a joist, and the rest goes back "
            "to the pile. Or let the page fill the rest."
          </li>
          <li>
            "Select a piece to move its ends or remove it. The others from its board turn yellow."
          </li>
          <li>"Stagger any joints that are ringed in red, and print the plan."</li>
          <li>
            "Tick each piece as you cut it, on the cut list or when it's selected. It's then hatched, "
            "and can't be moved, swapped or removed. Untick it only if you never cut it."
          </li>
          <li>
            "Once sawing has started, every piece keeps its number, and the saw cut can't be changed."
          </li>
          <li>
            "A tick puts a new board on hand, and unticking leaves it there. “I bought these” does "
            "that for the whole shopping list."
          </li>
          <li>
            "If a cut piece is wrong, select it. “Take up” puts it in the pile as a separate offcut, "
            "such as A2, and “Spoiled” writes its wood off."
          </li>
          <li>
            "If a board isn't the length that you entered, press “Correct its length” on Board by "
            "board. Pieces that no longer fit are removed, but never one that's already cut."
          </li>
        </ol>
        <shortcuts.Sheet commands={keys.all}/>
        <div class="row"><button class="end" on.click={@is_open = false}>"Close"</button></div>
      </div>
    </dialog.Dialog>
  }
}
