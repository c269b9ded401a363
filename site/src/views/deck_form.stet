// The deck's measurements and rules. Each takes effect when its field is left, or at Enter.
import icons { Icon }
import /site/src/job
import /site/src/measuring { change_deck }
import /site/src/pressing
import /site/src/rules/deck { Deck }
import /site/src/rules/resizing { Measurement }

// `children` go at the end of the first line.
pub view DeckForm(children: view()) {
  // The other fields aren't in a popover, since a click outside one would lose what was just typed.
  var shows_more = false

  <div class="fields screen-only">
    for measurement in [Measurement.length, :width, :spacing] {
      <LengthField measurement={measurement}/>
    }
    <MinimumField/>
    <button class="ghost" aria-expanded={@shows_more} on.click={@shows_more = not @shows_more}>
      "More" <Icon name={if @shows_more { icons.chevron_up } else { icons.chevron_down }}/>
    </button>
    children()
  </div>
  if @shows_more {
    <div class="fields screen-only">
      for measurement in [Measurement.board_width, :gap, :overhang, :kerf] {
        <LengthField measurement={measurement}/>
      }
      <StaggerField/>
    </div>
  }
}

view MinimumField() {
  <label>
    "Shortest piece"
    <select
      value={Int(job.deck.min_joists)}
      on.change={change_deck(Deck { ..job.deck, min_joists: value })}
    >
      for count in 2..=6 { <option value="{count}">"{count} joists"</option> }
    </select>
  </label>
}

view StaggerField() {
  <label class="wider">
    "Joints in neighboring rows"
    <select
      value={Int(job.deck.stagger)}
      on.change={change_deck(Deck { ..job.deck, stagger: value })}
    >
      for bays in 1..=3 {
        <option value="{bays}">"At least {bays.with_noun("joist", "joists")} apart"</option>
      }
    </select>
  </label>
}

view LengthField(measurement: Measurement) {
  <label>
    {measurement.label}
    <input
      autocomplete="off"
      value={pressing.text_of(measurement)}
      on.change={pressing.enter(measurement, value)}
    />
  </label>
}
