// The changes that someone makes to the deck. pressing.stet says when a typed one takes effect.
import ./job
import ./rules/deck { Deck }
import ./rules/lengths
import ./rules/resizing { Measurement, resized }
import ./words

pub fn set_typed(measurement: Measurement, typed: Str) {
  unit = measurement.unit
  length = lengths.parse(typed, unit) else return job.refuse(words.not_a_length(typed))
  range = "from {unit.show(measurement.least)} to {unit.show(measurement.most)}"
  deck = measurement.set(job.deck, length)
    else return job.refuse("{measurement.label} has to be {range}.")
  change_deck(deck)
}

pub fn change_deck(deck: Deck) {
  if deck == job.deck { return }
  joists = deck.last_joist() + 1
  if not deck.has_room() {
    return job.refuse(
      "A deck with {joists} joists has no room for a piece that spans {deck.min_joists}."
    )
  }

  plan = resized(job.plan, deck) catch refusal {
    return job.refuse(match refusal {
      :already_cut(number) => "That would take up or resize #{number}, which is already cut."
      else => words.explain(refusal, deck)
    })
  }

  lost = job.plan.pieces.size - plan.pieces.size
  var news = "The deck has {deck.row_count().with_noun("row", "rows")} on {joists} joists."
  if lost > 0 {
    news += " {lost.with_noun("piece", "pieces")} had to come up, which you can undo."
  }

  job.set_plan(plan, news)
}
