// The deck to be covered: where its joists and rows are, and the rules that its owner has chosen.
// Joists and rows are counted from 0 here, and from 1 on the page.
import ./lengths { foot, inch }

pub const joist_thickness = 3 * inch / 2

// A joist whose center is nearer than this to the end of the frame would overlap the end joist.
const end_clearance = joist_thickness + joist_thickness / 2

pub type Joist = Int where 0 <= it <= 90
pub type Row = Int where 0 <= it <= 160

// The width of a saw cut.
pub type Kerf = Int where 0 <= it <= inch / 2

// The boards run along the deck's length, and cross the joists. `overhang` is how far they reach
// past the frame at each end. `stagger` is how many bays have to lie between two joints in
// neighboring rows.
pub data Deck {
  length: Int where 4 * foot <= it <= 60 * foot = 24 * foot,
  width: Int where foot <= it <= 40 * foot = 12 * foot,
  spacing: Int where 8 * inch <= it <= 24 * inch = 16 * inch,
  overhang: Int where 0 <= it <= 4 * inch = 0,
  board_width: Int where 3 * inch <= it <= 12 * inch = 11 * inch / 2,
  gap: Int where 0 <= it <= inch = inch / 8,
  // Saved decks have this as an Int, and the check on saved types won't take a plain `Kerf` for it.
  kerf: Int where Kerf.of(it) is not none = inch / 8,
  min_joists: Int where 2 <= it <= 6 = 3,
  stagger: Int where 1 <= it <= 3 = 2,
}

// The part of one row that lies between two joists.
pub data Span { row: Row, from: Joist, to: Joist }

pub fn Span.joist_count(self) -> Int { @to - @from + 1 }

// A bay is the space between two joists, and has the number of the one on its left.
pub spec fn Span.covers(self, row: Int, bay: Int) -> Bool { @row == row and @from <= bay < @to }

// Spans that only meet on a joist don't overlap.
pub fn Span.overlaps(self, other: Span) -> Bool {
  claim every bay: Int {
    if @row == other.row and @from <= bay < @to and other.from <= bay < other.to { result }
  }

  claim if @row != other.row or @to <= other.from or other.to <= @from { not result }

  @row == other.row and @from < other.to and other.from < @to
}

// Joist 0 is the left end of the frame, and this one is its right end. The others are laid out from
// the left, so it's the last bay that takes up any odd length.
pub fn Deck.last_joist(self) -> Joist {
  claim result >= 2
  claim (result - 1) * @spacing + end_clearance <= @length < result * @spacing + end_clearance

  (@length - end_clearance) / @spacing + 1
}

// Where a piece that ends on this joist is cut, measured from the left end of the frame.
pub fn Deck.cut_line(self, joist: Joist) -> Int {
  // A joint is on the center of a joist, inside the frame.
  claim if 0 < joist < @last_joist() { result == joist * @spacing and 0 < result < @length }

  if joist == 0 { return -@overhang }
  if joist >= @last_joist() { @length + @overhang } else { joist * @spacing }
}

// The length of the piece that covers a span.
pub fn Deck.measure(self, span: Span) -> Int {
  claim if span.from < span.to <= @last_joist() { result > 0 }

  // Butted against the pieces before it, a piece ends on its joist's center.
  claim if span.from < span.to < @last_joist() {
    result == (span.to - span.from) * @spacing + if span.from == 0 { @overhang } else { 0 }
  }

  @cut_line(span.to) - @cut_line(span.from)
}

pub fn Deck.row_length(self) -> Int { @length + 2 * @overhang }

// How far it is from the edge of one row to the same edge of the next.
pub fn Deck.pitch(self) -> Int { @board_width + @gap }

pub fn Deck.row_count(self) -> Row {
  // The rows reach across the deck, and none of them is off it.
  claim (result - 1) * @pitch() < @width <= result * @pitch()

  @width.ceil_div(@pitch())
}

// The last row is ripped to fit, unless a whole board happens to.
pub fn Deck.row_width(self, row: Row) -> Int { min(@board_width, @width - row * @pitch()) }

pub fn Deck.is_ripped(self, row: Row) -> Bool { @row_width(row) < @board_width }

// The length and the width of the piece that covers a span.
pub fn Deck.size_of(self, span: Span) -> (Int, Int) { (@measure(span), @row_width(span.row)) }

pub fn Deck.has(self, span: Span) -> Bool {
  span.row < @row_count() and span.from < span.to <= @last_joist()
}

// Whether a piece may cover this span.
pub fn Deck.allows(self, span: Span) -> Bool { @has(span) and span.joist_count() >= @min_joists }

// Whether a row crosses enough joists for the shortest piece. If not, nothing could be laid.
pub fn Deck.has_room(self) -> Bool {
  claim result == @allows(Span { row: 0, from: 0, to: @last_joist() })

  @last_joist() + 1 >= @min_joists
}

// Whether wood is too short for any piece. A narrow last bay lets in a shorter piece than the rest
// of the row does.
pub fn Deck.is_scrap(self, length: Int) -> Bool {
  claim every span: Span {
    if @allows(span) and @measure(span) <= length { not result }
  }

  claim if @has_room() and not result {
    any span: Span { @allows(span) and @measure(span) <= length }
  }

  last = @last_joist()
  bays = @min_joists - 1
  if bays >= last { return length < @row_length() }

  // On a short deck, there's no room for a piece that reaches neither end.
  has_middle = bays + 2 <= last
  elsewhere = bays * @spacing + if has_middle { 0 } else { @overhang }
  at_right_end = Span { row: 0, from: last - bays, to: last }

  // One of these two spans is the shortest that the deck allows.
  spec other = if has_middle {
    Span { row: 0, from: 1, to: bays + 1 }
  } else {
    Span { row: 0, from: 0, to: bays }
  }

  prove @allows(at_right_end) and @allows(other) and @measure(other) == elsewhere
  length < min(elsewhere, @measure(at_right_end))
}

// However a row is divided, its pieces reach from one end to the other, with nothing between them.
pub proof fn pieces_fill_their_row(deck: Deck, row: Row, from: Joist, joint: Joist, to: Joist) {
  claim deck.measure(Span { row, from: 0, to: deck.last_joist() }) == deck.row_length()
  claim deck.measure(Span { row, from, to: joint }) + deck.measure(Span { row, from: joint, to })
    == deck.measure(Span { row, from, to })
}
