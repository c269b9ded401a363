// The box that says whether a piece has been cut. Several may be ticked in quick succession.
import /site/src/rules/cuts { Cut }
import /site/src/sawing

pub view Tick(cut: Cut, label: Str, children: view() = view() {}) {
  <label class="tick" data-part-of-plan="" data-allow-double-press="">
    <input
      type="checkbox"
      data-allow-double-press=""
      aria-label={label}
      checked={cut.is_ticked}
      on.change={sawing.set_ticked(cut, checked)}
    />
    children()
  </label>
}
