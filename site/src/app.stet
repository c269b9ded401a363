// A page that assigns lumber to the rows of a deck.
import widgets/toasts
import widgets/tooltips
import ./job
import ./views/deck_form { DeckForm }
import ./views/drawing { Drawing }
import ./views/flags { FlagList }
import ./views/picker { Picker }
import ./views/toolbar { Toolbar }

view Page() {
  <div class="page">
    <Toolbar/>
    if job.is_unreadable {
      <p class="alert warning" role="alert">
        "The plan that was saved here can't be read, so this is the example."
      </p>
    }
    <main>
      <div class="board">
        <DeckForm/>
        <Drawing/>
        <p class="news" role="status">{job.news}</p>
        <FlagList/>
      </div>
      <Picker/>
    </main>
    <toasts.ToastList/>
    <tooltips.Tooltips/>
  </div>
}
