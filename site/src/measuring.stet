// Changes to the deck's measurements. One that's typed takes effect at Enter, or when its field is
// left, which may be by a press on something that it's about to move, renumber or take away.
//
// So a control that stands for a piece, a gap, a flag or a board says `data-part-of-plan`. While
// one is pressed the measurement waits, and the click reaches the control as it was seen. Its
// handler then starts with `follow` or `take_effect`, and only acts on what's still there.
import browser
import ./job
import ./rules/deck { Deck, Span }
import ./rules/lengths
import ./rules/resizing { Measurement, resized }
import ./rules/stretches { Stretch }
import ./selection
import ./words

const double_press = 500ms

data Entry { measurement: Measurement, typed: Text }

var waiting: Entry? = none

pub live is_waiting = @waiting is not none

// Whether a measurement may have moved the page between the two halves of a double press.
pub live is_settling = enter.running

pub fn text_of(measurement: Measurement) -> Text {
  if @waiting is some(entry) and entry.measurement == measurement { return entry.typed }
  measurement.unit.show(measurement.get(job.deck))
}

pub action enter(measurement: Measurement, typed: Text) {
  restart if running

  take_effect()
  @waiting = Entry { measurement, typed }
  if not is_pressed("[data-part-of-plan]") { take_effect() }

  // A press may end with no click, as when it's dragged away.
  was_pressed = is_pressed("html")
  while is_pressed("html") { _ = await Window.next_frame() }
  take_effect()
  job.release_news()
  if was_pressed { await sleep(double_press) }
}

// A field can be left before any handler has heard of the press, so this asks the browser.
fn is_pressed(selector: Str) -> Bool { document.query_selector("{selector}:active") is not none }

// Carries out any measurement that's waiting.
pub fn take_effect() {
  Entry { measurement, typed } = @waiting.take() else return
  unit = measurement.unit
  length = lengths.parse(typed, unit) else return job.refuse(words.not_a_length(typed))
  range = "from {unit.show(measurement.least)} to {unit.show(measurement.most)}"
  deck = measurement.set(job.deck, length)
    else return job.refuse("{measurement.label} has to be {range}.")

  laid = job.plan.pieces.size
  change_deck(deck)

  // The press may have news of its own, which mustn't hide that pieces came up.
  if job.plan.pieces.size < laid { job.hold_news() }
}

// Does that, and returns what has become of the piece or gap that was pressed.
pub fn follow(seen: Span) -> Stretch? {
  before = copy job.plan
  take_effect()
  resizing.what_became_of(seen, before, job.plan)
}

// The same for the selected stretch, which stays selected even if an earlier gap has opened.
pub fn follow_selected() -> Stretch? {
  stretch = try follow(try selection.stretch?.span)
  if selection.stretch != stretch { selection.select(stretch.span) }
  stretch
}

pub fn change_deck(deck: Deck) {
  if deck == job.deck { return }
  joists = deck.last_joist() + 1
  if not deck.has_room() {
    return job.refuse(
      "A deck with {joists} joists has no room for a piece that spans {deck.min_joists}."
    )
  }

  plan = resized(job.plan, deck) catch refusal {
    return job.refuse(match refusal {
      :already_cut(number) => "That would take up or resize #{number}, which is already cut."
      else => words.explain(refusal, deck)
    })
  }

  lost = job.plan.pieces.size - plan.pieces.size
  var news = "The deck has {deck.row_count().with_noun("row", "rows")} on {joists} joists."
  if lost > 0 {
    news += " {lost.with_noun("piece", "pieces")} had to come up, which you can undo."
  }

  job.set_plan(plan, news)
}
