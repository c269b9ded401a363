// How the page names things. It counts rows and joists from 1.
import ./rules/cuts { Cut, wood_name }
import ./rules/deck { Deck, Span }
import ./rules/joints { Flag }
import ./rules/lengths { in_feet, in_inches }
import ./rules/lumber { Board, WoodId, longest_board, shortest_board }
import ./rules/plan { Plan, Refusal }
import ./rules/store { Usd }

pub const undo_hint = "Undo brings back what was here."

pub fn joists(span: Span) -> Text { "{span.from + 1} to {span.to + 1}" }

pub fn place(span: Span) -> Text { "Row {span.row + 1}, joists {joists(span)}" }

pub fn caption(deck: Deck) -> Text {
  var parts: List<Text> = [
    "{in_feet(deck.length)} × {in_feet(deck.width)}",
    "joists {in_inches(deck.spacing)} on center",
    "{in_inches(deck.board_width)} boards, {in_inches(deck.gap)} apart",
  ]

  last_row = deck.row_count() - 1
  if deck.overhang > 0 { parts.push("{in_inches(deck.overhang)} overhang") }
  if deck.is_ripped(last_row) {
    parts.push("last row ripped to {in_inches(deck.row_width(last_row))}")
  }

  parts.join(" · ")
}

pub fn board(described: Board) -> Text {
  match described.origin {
    :on_hand => in_feet(described.length)
    :to_buy => "new {in_feet(described.length)}"
  }
}

// Some wood's mark, and its length before anything was cut from it.
pub fn named_wood(wood: WoodId, from: Board) -> Text {
  size = if wood.part == 0 { board(from) } else { in_feet(from.length_of(wood.part)) }
  "{wood_name(wood)} ({size})"
}

pub fn kind_of(wood: WoodId) -> Str {
  if wood.part == 0 { "board" } else { "offcut" }
}

// As in "#2, #3 and #4".
pub fn numbers(listed: [Cut]) -> Text {
  var named = listed.map(cut => "#{cut.number}")
  last = named.pop() else return ""
  if named.is_empty() { last } else { "{named.join(", ")} and {last}" }
}

// How many of the pieces are cut.
pub fn progress(plan: Plan) -> Text {
  "{plan.pieces.count(piece => piece.is_ticked)} of {plan.pieces.size}"
}

pub fn dollars(amount: Usd) -> Text {
  "${(amount.units / 100).with_commas()}.{(amount.units % 100).zero_pad(2)}"
}

pub fn not_a_length(typed: Str) -> Text {
  advice = `Type a length such as 12, 12' 6" or 5 1/2", to the nearest sixteenth of an inch.`
  if typed.is_blank() { advice } else { "Couldn't read “{typed.trim()}”. {advice}" }
}

pub fn board_range() -> Text {
  "A board has to be from {in_feet(shortest_board)} to {in_feet(longest_board)} long."
}

pub fn explain(refusal: Refusal, deck: Deck) -> Text {
  match refusal {
    :off_the_deck | :too_few_joists => "Every piece has to span at least {deck.min_joists} joists."
    :already_covered => "Another piece is in the way."
    :too_short => "No wood in the pile is long enough for that."
    :not_there => "That's no longer there."
    :not_cut => "That piece hasn't been cut."
    :ripped => "That piece has been ripped narrower, so it can only be spoiled."
    :in_use => "That board is in use."
    :already_cut(number) => "#{number} is already cut, so it has to stay as it is."
    :already_sawn(length) =>
      "It can't be shorter than the {in_feet(length)} that's already been sawn from it."
    :sawing_has_started => "The saw cut can't be changed now that sawing has started, since what's left of each board depends on it."
  }
}

pub fn describe(flag: Flag) -> Text {
  rows = "Rows {flag.row + 1} and {flag.row + 2}"
  if flag.bays_apart() == 0 { return "{rows}: joints line up on joist {flag.joist + 1}." }
  "{rows}: joints on joists {flag.joist + 1} and {flag.next_joist + 1} are too close."
}
