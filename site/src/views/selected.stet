// Says which stretch is selected, and has the controls that apply to it.
import icons { Icon }
import /site/src/job
import /site/src/laying
import /site/src/pressing { PlanButton }
import /site/src/rules/cuts { Cut, wood_name }
import /site/src/rules/deck { Span }
import /site/src/rules/lengths { in_feet }
import /site/src/rules/lumber { WoodId }
import /site/src/rules/stretches { End }
import /site/src/sawing
import /site/src/selection
import /site/src/words
import ./tick { Tick }

// A measurement waits for a press anywhere in here, even beside a control or on a disabled one.
pub view SelectedStretch() {
  <div class="selected-stretch" data-part-of-plan="">
    if selection.stretch is some(stretch) {
      <h2 aria-live="polite">{words.place(stretch.span)}</h2>
      match stretch.wood {
        some(wood) => if selection.cut is some(cut) { <SelectedPiece cut={cut} wood={wood}/> }
        none => <SelectedGap span={stretch.span}/>
      }
    } else {
      <h2>"The deck is covered"</h2>
      <p>"Select a piece on the drawing to change it."</p>
    }
  </div>
}

view SelectedGap(span: Span) {
  <p>
    <strong>{in_feet(job.deck.measure(span))}</strong>
    if job.deck.allows(span) {
      " to cover. Pick wood for it below."
    } else {
      " is too short for a piece. Remove or lengthen one beside it."
    }
  </p>
  <div class="segmented" role="group" aria-label="End to start from">
    for end in End.all {
      <PlanButton
        subject={:selected}
        class="small"
        aria-pressed={selection.start == end}
        on.press={selection.start_from(end)}
      >
        "From the {end.name}"
      </PlanButton>
    }
  </div>
}

view SelectedPiece(cut: Cut, wood: WoodId) {
  <p>
    <strong>{in_feet(cut.length)}</strong>
    " from {words.kind_of(wood)} {wood_name(wood)}. "
    if cut.is_ticked {
      "#{cut.number} can't be swapped, moved or removed."
    } else {
      "Pick wood to swap it."
    }
  </p>
  <Tick cut={cut} label="#{cut.number} is cut">"#{cut.number} is cut"</Tick>
  if cut.is_ticked { <MistakeControls cut={cut}/> } else { <PlanningControls span={cut.span}/> }
}

view MistakeControls(cut: Cut) {
  is_ripped = job.deck.is_ripped(cut.span.row)

  <div class="row">
    <PlanButton
      subject={:cut(cut.span)}
      class="small"
      data-tip="Put it in the pile as a separate offcut"
      disabled={is_ripped}
      on.press={sawing.take_up(cut.span)}
    >
      "Take up"
    </PlanButton>
    <PlanButton
      subject={:cut(cut.span)}
      class="small"
      data-tip="Write its wood off"
      on.press={sawing.spoil(cut.span)}
    >
      "Spoiled"
    </PlanButton>
  </div>
  if is_ripped { <p>{words.explain(:ripped, job.deck)}</p> }
}

view PlanningControls(span: Span) {
  <div class="controls">
    <EndMover span={span} end={:left}/>
    <EndMover span={span} end={:right}/>
    <PlanButton
      subject={:selected}
      class="icon small"
      aria-label="Remove"
      data-tip="Remove"
      on.press={laying.remove_selected()}
    >
      <Icon name={icons.trash_2}/>
    </PlanButton>
  </div>
}

view EndMover(span: Span, end: End) {
  joist = if end == :left { span.from } else { span.to }

  <div class="mover">
    <PlanButton
      subject={:stretch(span)}
      class="icon small"
      aria-label="Move the {end.name} end left"
      disabled={joist == 0}
      on.press={laying.move_end(span, joist, joist - 1)}
    >
      <Icon name={icons.chevron_left}/>
    </PlanButton>
    <span>"{end.name} end"</span>
    <PlanButton
      subject={:stretch(span)}
      class="icon small"
      aria-label="Move the {end.name} end right"
      disabled={joist == job.deck.last_joist()}
      on.press={laying.move_end(span, joist, joist + 1)}
    >
      <Icon name={icons.chevron_right}/>
    </PlanButton>
  </div>
}
