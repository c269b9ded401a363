// A press straight after typing. All that the page does about one is in this file.
//
// A measurement takes effect at Enter, or when its field is left. That may be by a press, on a
// control that the measurement is about to move, renumber or take away. Four things keep that press
// from going astray, and each has a section below:
//
// 1. If the control stands for part of the plan, the measurement waits until the click has reached
//    it. Then the measurement comes first, and the control only acts if its subject is still there.
// 2. Any other button may move while it's held down, so a click that misses it is passed on to it.
// 3. If pieces came up, the press's own news is added to the word of that, and doesn't replace it.
// 4. The second half of a double press doesn't tick a piece that has moved under it.
//
// A new control for a piece, a gap, a flag or a board should be a `PlanButton` or a `PlanCheckbox`,
// which do all this for the `Subject` that they're given. Its action has to read any number or
// length afresh from the job, since those that were drawn may have changed.
import browser
import ./job
import ./measuring
import ./rules/deck { Span }
import ./rules/joints { Flag }
import ./rules/lumber { BoardId }
import ./rules/resizing { Measurement }
import ./selection

// The controls

// What a control stands for, as it was drawn. A `stretch` is a piece or a gap, and `selected` is
// whichever of those is selected. A `cut` is a piece at the very size that its cut list line gave.
pub type Subject = stretch(Span) | selected | cut(Span) | flag(Flag) | board(BoardId)

pub view PlanButton(subject: Subject, on.press, children: view(), ...button) {
  <button data-part-of-plan="" on.click={if is_still_there(subject) { on.press() }} ...>
    children()
  </button>
}

// Several may be ticked in quick succession, unless a measurement has just moved them.
pub view PlanCheckbox(
  subject: Subject,
  name: Str,
  is_checked: Bool,
  on.toggle: Bool,
  children: view(),
  ...label,
) {
  quick_presses = if @is_settling { none } else { some("") }

  <label data-part-of-plan="" data-allow-double-press={quick_presses} ...>
    <input
      type="checkbox"
      data-allow-double-press={quick_presses}
      aria-label={name}
      checked={is_checked}
      on.change={if is_still_there(subject) { on.toggle(checked) }}
    />
    children()
  </label>
}

// 1. The measurement waits for the click

data Entry { measurement: Measurement, typed: Text }

var waiting: Entry? = none

pub live is_waiting = @waiting is not none

// What a measurement's field shows.
pub fn text_of(measurement: Measurement) -> Text {
  if @waiting is some(entry) and entry.measurement == measurement { return entry.typed }
  measurement.unit.show(measurement.get(job.deck))
}

// A measurement's field has been left, or Enter has been pressed in it.
pub fn enter(measurement: Measurement, typed: Text) {
  take_effect()
  @waiting = Entry { measurement, typed }
  if not is_pressed("[data-part-of-plan]") { take_effect() }

  finish_after_press()
  settle()
}

// A field can be left before any handler has heard of the press, so this asks the browser.
fn is_pressed(selector: Str) -> Bool { document.query_selector("{selector}:active") is not none }

// A press may end with no click, as when it's dragged away, or with no news of its own.
action finish_after_press() {
  restart if running

  while is_pressed("html") { _ = await Window.next_frame() }
  take_effect()
  @held_news = none
}

fn take_effect() {
  Entry { measurement, typed } = @waiting.take() else return
  laid = job.plan.pieces.size
  measuring.set_typed(measurement, typed)
  if job.plan.pieces.size < laid { @held_news = job.news }
}

// Carries out any measurement that's waiting, and says whether that has left the subject. A control
// of another kind, such as a shape on the drawing, says `data-part-of-plan` and calls this first.
pub fn is_still_there(subject: Subject) -> Bool {
  before = copy job.plan
  was_selected = selection.stretch?.span
  take_effect()

  match subject {
    :stretch(span) => resizing.what_became_of(span, before, job.plan) is not none
    :selected => {
      span = was_selected else return false
      stretch = resizing.what_became_of(span, before, job.plan) else return false

      // It stays selected, even if an earlier gap has opened.
      if selection.stretch != stretch { selection.select(stretch.span) }
      true
    }
    // At another size, it's not the piece that was sawn.
    :cut(span) => resizing.what_became_of(span, before, job.plan) is not none
      and job.deck.size_of(span) == before.deck.size_of(span)
    :flag(flag) => job.flags.has(flag)
    :board(id) => job.plan.is_in_use(id)
  }
}

// 2. A click that misses is passed on

// A pointer that moves more than this many pixels has been dragged off what it pressed.
const most_drift = 10.0

var pressed: Element? = none
var pressed_at = (0.0, 0.0)

// The page calls this for every press, and `pass_on_if_missed` for every click.
pub fn note_press(press: PointerEvent) {
  is_leaving_field = document.active_element?.as<HTMLInputElement>() is not none
  @pressed = if is_leaving_field { target_of(press)?.closest("button") } else { none }
  @pressed_at = (press.client_x, press.client_y)
}

// If the button has moved from under the pointer, the browser clicks whatever encloses it. That can
// follow an entry in any field, and not only a measurement.
pub action pass_on_if_missed(click: PointerEvent) {
  overlap if running

  button = @pressed.take()?.as<HTMLElement>() else return
  clicked = target_of(click) else return
  (x, y) = @pressed_at
  if max((click.client_x - x).abs(), (click.client_y - y).abs()) > most_drift { return }
  if clicked != button and clicked.contains(button) { await button.click() }
}

fn target_of(pointer: PointerEvent) -> Element? {
  browser.event_of(pointer.handle)?.target?.as<Element>()
}

// 3. The word of pieces that came up is kept

// It's held from the measurement until the press has news, or has ended.
var held_news: Text? = none

// The job calls this for the news of every change.
pub fn with_held_news(what_happened: Str) -> Text {
  if @held_news.take() is some(held) { "{held} {what_happened}" } else { what_happened }
}

// 4. The second half of a double press is dropped

// For this long, Stet drops a press on a control that has taken the place of the one just pressed,
// unless it says `data-allow-double-press`.
const double_press = 500ms

// Whether a measurement may have moved the page between the two halves of a double press.
var is_settling = false

action settle() {
  restart if running

  @is_settling = is_pressed("html")
  if not @is_settling { return }

  while is_pressed("html") { _ = await Window.next_frame() }
  await sleep(double_press)
  @is_settling = false
}
