// How the page names things. It counts rows and joists from 1.
import ./rules/deck { Span }

pub fn joists(span: Span) -> Text { "{span.from + 1} to {span.to + 1}" }

pub fn place(span: Span) -> Text { "Row {span.row + 1}, joists {joists(span)}" }
