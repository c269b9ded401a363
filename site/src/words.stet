// How the page names things. It counts rows and joists from 1.
import ./rules/deck { Span }

pub fn joists(span: Span) -> Text { "{span.from + 1} to {span.to + 1}" }

pub fn place(span: Span) -> Text { "Row {span.row + 1}, joists {joists(span)}" }

pub fn not_a_length(typed: Str) -> Text {
  advice = `Type a length such as 12, 12' 6" or 5 1/2", to the nearest sixteenth of an inch.`
  if typed.is_blank() { advice } else { "Couldn't read “{typed.trim()}”. {advice}" }
}
