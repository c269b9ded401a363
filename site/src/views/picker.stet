// The panel beside the drawing, where wood is picked for the selected stretch.
import icons { Icon }
import /site/src/job
import /site/src/laying
import /site/src/pressing { PlanButton }
import /site/src/rules/choices { Choice, Kind, Outcome }
import /site/src/rules/cuts { wood_name }
import /site/src/rules/lengths { in_feet }
import /site/src/rules/lumber { Origin }
import /site/src/selection
import ./pile_editor { PileEditor }
import ./price_editor { PriceEditor }
import ./selected { SelectedStretch }

live longest = selection.wood.map(choice => choice.length).max() else 1
live scraps = job.stock.filter(stock => job.deck.is_scrap(stock.length))

pub view Picker() {
  <aside id="picker" class="picker screen-only" aria-label="Pick wood" tabindex="-1">
    <SelectedStretch/>
    <div class="shelves">
      <section>
        <header><h3>"Boards on hand"</h3><PileEditor/></header>
        <Shelf kind={:whole} empty="There are no whole boards in the pile."/>
      </section>
      <section>
        <header><h3>"Offcuts"</h3></header>
        <Shelf kind={:offcut} empty="There are no offcuts to pick."/>
        if not @scraps.is_empty() {
          <p class="scraps">
            "{@scraps.size.with_noun("scrap", "scraps")} too short to lay, "
            "{in_feet(@scraps.sum(scrap => scrap.length))} in all"
          </p>
        }
      </section>
      <section class="store">
        <header>
          <h3>
            <button class="plain" on.click={Window.scroll_into_view("shelf-new")}>
              "Buy a new board" <Icon name={icons.chevron_down}/>
            </button>
          </h3>
          <PriceEditor/>
        </header>
        <Shelf kind={:new} empty="No length is for sale."/>
      </section>
    </div>
  </aside>
}

view Shelf(kind: Kind, empty: Str) {
  shown = selection.wood.filter(choice => choice.kind == kind)

  <div id="shelf-{kind.name}" class="shelf {kind.name}">
    for choice in shown key choice.length { <WoodButton choice={choice}/> }
    if shown.is_empty() { <p>{empty}</p> }
  </div>
}

view WoodButton(choice: Choice) {
  <PlanButton
    subject={:selected}
    class="plain wood {origin_of(choice).name}"
    aria-label={label(choice)}
    aria-describedby="marks-{choice.kind.name}-{choice.length} outcome-{choice.kind.name}-{choice.length}"
    disabled={choice.outcome is none}
    on.press={laying.pick(choice)}
    on.pointermove={if not event.touch { selection.point_at(choice.source) }}
    on.pointerleave={selection.point_at(none)}
    on.focus={selection.point_at(choice.source)}
    on.blur={selection.point_at(none)}
  >
    <span class="size">
      {in_feet(choice.length)}
      if choice.count > 1 or choice.kind == :whole { <small>" × {choice.count}"</small> }
    </span>
    <span class="marks" id="marks-{choice.kind.name}-{choice.length}">{marks(choice)}</span>
    <span class="outcome" id="outcome-{choice.kind.name}-{choice.length}">
      if choice.outcome is some(outcome) {
        if outcome.is_flagged {
          <Icon name={icons.triangle_alert}/><span class="sr-only">"Joint too close. "</span>
        }
        {describe(outcome, choice.length)}
      } else if selection.target is not none {
        "Won't fit"
      }
    </span>
    <span class="bar" style.width="{choice.length * 100 / @longest}%">
      <span style.width="{(choice.outcome?.length else 0) * 100 / choice.length}%"></span>
    </span>
  </PlanButton>
}

// Once sawing has started, offcuts are real, and have to be found by their marks.
fn marks(choice: Choice) -> Text {
  if choice.kind != :offcut or not job.plan.is_sawing() { return "" }
  job.stock
    .filter(it => it.is_offcut and it.length == choice.length and selection.target?.wood != it.wood)
    .map(it => wood_name(it.wood))
    .join(", ")
}

fn origin_of(choice: Choice) -> Origin {
  match choice.source {
    :pile(wood) => job.plan.boards.get(wood.board)?.origin else :on_hand
    :store(_) => :to_buy
  }
}

fn label(choice: Choice) -> Text {
  match choice.kind {
    :whole => "Use {in_feet(choice.length)} board"
    :offcut => "Use {in_feet(choice.length)} offcut"
    :new => "Buy {in_feet(choice.length)} board"
  }
}

fn describe(outcome: Outcome, wood: Int) -> Text {
  if outcome.length == wood { return "Fits with no cut" }
  "Cut {in_feet(outcome.length)}, leaves {in_feet(outcome.leftover)}"
}
