// A press that leaves a field puts its entry into effect, which may move the button that's being
// pressed. The browser then clicks whatever encloses it, so that click is passed on to the button.
import browser

// A pointer that moves more than this many pixels has been dragged off what it pressed.
const most_drift = 10.0

var pressed: Element? = none
var pressed_at = (0.0, 0.0)

pub fn note_press(press: PointerEvent) {
  is_leaving_field = document.active_element?.as<HTMLInputElement>() is not none
  @pressed = if is_leaving_field { target_of(press)?.closest("button") } else { none }
  @pressed_at = (press.client_x, press.client_y)
}

pub action pass_on_if_missed(click: PointerEvent) {
  overlap if running

  button = @pressed.take()?.as<HTMLElement>() else return
  clicked = target_of(click) else return
  (x, y) = @pressed_at
  if max((click.client_x - x).abs(), (click.client_y - y).abs()) > most_drift { return }
  if clicked != button and clicked.contains(button) { await button.click() }
}

fn target_of(pointer: PointerEvent) -> Element? {
  browser.event_of(pointer.handle)?.target?.as<Element>()
}
