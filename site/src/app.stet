// A page that assigns lumber to the rows of a deck.
import ./job
import ./views/drawing { Drawing }
import ./views/picker { Picker }

view Page() {
  <div class="page">
    <h1>"Deck Board Layout"</h1>
    <main>
      <div class="board">
        <Drawing/>
        <p class="news" role="status">{job.news}</p>
      </div>
      <Picker/>
    </main>
  </div>
}
