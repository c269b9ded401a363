// The deck's measurements and rules. Each takes effect when its field is left, or at Enter.
import icons { Icon }
import widgets/toasts
import /site/src/job
import /site/src/rules/deck { Deck }
import /site/src/rules/lengths
import /site/src/rules/resizing { Measurement, resized }
import /site/src/words

// `children` go at the end of the first line.
pub view DeckForm(children: view()) {
  // The other fields aren't in a popover, since a click outside one would lose what was just typed.
  var shows_more = false

  <div class="fields screen-only">
    for measurement in [Measurement.length, :width, :spacing] {
      <LengthField measurement={measurement}/>
    }
    <MinimumField/>
    <button class="ghost" aria-expanded={@shows_more} on.click={@shows_more = not @shows_more}>
      "More" <Icon name={if @shows_more { icons.chevron_up } else { icons.chevron_down }}/>
    </button>
    children()
  </div>
  if @shows_more {
    <div class="fields screen-only">
      for measurement in [Measurement.board_width, :gap, :overhang, :kerf] {
        <LengthField measurement={measurement}/>
      }
      <StaggerField/>
    </div>
  }
}

view MinimumField() {
  <label>
    "Shortest piece"
    <select
      value={Int(job.deck.min_joists)}
      on.change={change_deck(Deck { ..job.deck, min_joists: value })}
    >
      for count in 2..=6 { <option value="{count}">"{count} joists"</option> }
    </select>
  </label>
}

view StaggerField() {
  <label class="wider">
    "Joints in neighboring rows"
    <select
      value={Int(job.deck.stagger)}
      on.change={change_deck(Deck { ..job.deck, stagger: value })}
    >
      for bays in 1..=3 {
        <option value="{bays}">"At least {bays.with_noun("joist", "joists")} apart"</option>
      }
    </select>
  </label>
}

view LengthField(measurement: Measurement) {
  <label>
    {measurement.label}
    <input
      autocomplete="off"
      value={measurement.unit.show(measurement.get(job.deck))}
      on.change={enter(measurement, value)}
    />
  </label>
}

fn enter(measurement: Measurement, typed: Str) {
  unit = measurement.unit
  length = lengths.parse(typed, unit) else return refuse(words.not_a_length(typed))
  range = "from {unit.show(measurement.least)} to {unit.show(measurement.most)}"
  deck =
    measurement.set(job.deck, length) else return refuse("{measurement.label} has to be {range}.")
  change_deck(deck)
}

fn change_deck(deck: Deck) {
  if deck == job.deck { return }
  joists = deck.last_joist() + 1
  if not deck.has_room() {
    return refuse(
      "A deck with {joists} joists has no room for a piece that spans {deck.min_joists}."
    )
  }

  plan = resized(job.plan, deck) catch refusal {
    return refuse(match refusal {
      :already_cut(number) => "That would take up or resize #{number}, which is already cut."
      else => words.explain(refusal, deck)
    })
  }

  lost = job.plan.pieces.size - plan.pieces.size
  var news = "The deck has {deck.row_count().with_noun("row", "rows")} on {joists} joists."
  if lost > 0 {
    news += " {lost.with_noun("piece", "pieces")} had to come up, which you can undo."
  }

  job.set_plan(plan, news)
}

fn refuse(reason: Str) { toasts.show(reason, kind: :error) }
