// The box that says whether a piece has been cut. Several may be ticked in quick succession,
// but not just after a measurement, which may have put another piece under the pointer.
import /site/src/measuring
import /site/src/rules/cuts { Cut }
import /site/src/sawing

pub view Tick(cut: Cut, label: Str, children: view() = view() {}) {
  quick_presses = if measuring.is_settling { none } else { some("") }

  <label class="tick" data-part-of-plan="" data-allow-double-press={quick_presses}>
    <input
      type="checkbox"
      data-allow-double-press={quick_presses}
      aria-label={label}
      checked={cut.is_ticked}
      on.change={sawing.set_ticked(cut, checked)}
    />
    children()
  </label>
}
