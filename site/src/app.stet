// A page that assigns lumber to the rows of a deck.
import ./views/drawing { Drawing }

view Page() {
  <main>
    <h1>"Deck Board Layout"</h1>
    <Drawing/>
  </main>
}
