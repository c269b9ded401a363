// A page that assigns lumber to the rows of a deck.
import icons { Icon }
import widgets/toasts
import widgets/tooltips
import ./job
import ./keys
import ./laying
import ./pressing
import ./views/deck_form { DeckForm }
import ./views/drawing { Drawing }
import ./views/flags { FlagList }
import ./views/lists { Lists }
import ./views/picker { Picker }
import ./views/sliver_warning { SliverWarning }
import ./views/summary { Summary }
import ./views/toolbar { Toolbar }

view Page() {
  <div
    class="page"
    role="presentation"
    on.keydown={keys.press(event, keys.anywhere)}
    on.pointerdown={pressing.note_press(event)}
    on.click={pressing.pass_on_if_missed(event)}
  >
    <Toolbar/>
    if job.is_unreadable {
      <p class="alert warning" role="alert">
        "The plan that was saved here can't be read, so this is the example."
      </p>
    }
    <main>
      <div class="column">
        <DeckForm>
          <button
            class="primary end"
            disabled={job.gaps.is_empty()}
            on.click={laying.fill_the_rest()}
          >
            <Icon name={icons.wand_sparkles}/>"Fill the rest"
          </button>
        </DeckForm>
        <Drawing/>
        <p class="news screen-only" role="status">{job.news}</p>
      </div>
      <Picker/>
      <div class="column">
        <FlagList/>
        <SliverWarning/>
        <Summary/>
        <Lists/>
      </div>
    </main>
    <toasts.ToastList/>
    <tooltips.Tooltips/>
  </div>
}
