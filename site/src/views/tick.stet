// The box that says whether a piece has been cut.
import /site/src/pressing { PlanCheckbox }
import /site/src/rules/cuts { Cut }
import /site/src/sawing

pub view Tick(cut: Cut, label: Str, children: view() = view() {}) {
  <PlanCheckbox
    subject={:cut(cut.span)}
    class="tick"
    name={label}
    is_checked={cut.is_ticked}
    on.toggle={sawing.set_ticked(cut.span, value)}
  >
    children()
  </PlanCheckbox>
}
