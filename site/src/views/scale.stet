// Where the parts of a deck go in its drawing, which is to scale.
import extra/zoomable { Zoom }
import /site/src/rules/deck { Deck, Joist, Row, Span, joist_thickness }

pub const drawing_width = 1000.0

const margin = 30.0
const most_height = 620.0

// The room below the deck is for its caption and the zoom buttons.
pub const footer = 54.0

pub data Area { x: F64, y: F64, width: F64, height: F64 }

pub fn Area.middle_x(self) -> F64 { @x + @width / 2.0 }
pub fn Area.middle_y(self) -> F64 { @y + @height / 2.0 }

pub fn Area.around_middle(self, most_width: F64) -> Area {
  width = min(@width, most_width)
  Area { ..self, x: @middle_x() - width / 2.0, width }
}

// `factor` is the drawing's units to a sixteenth, and `left` is where the frame begins.
pub type Scale { deck: Deck, factor: F64, left: F64 }

pub fn Scale.new(deck: Deck) -> Scale {
  factor =
    min((drawing_width - 2.0 * margin) / F64(deck.row_length()), most_height / F64(deck.width))
  Scale { deck, factor, left: (drawing_width - F64(deck.length) * factor) / 2.0 }
}

fn Scale.size(self, length: Int) -> F64 { F64(length) * @factor }

pub fn Scale.height(self) -> F64 { margin + @size(@deck.width) + footer }

pub fn Scale.cut_x(self, joist: Joist) -> F64 { @left + @size(@deck.cut_line(joist)) }

pub fn Scale.span(self, span: Span) -> Area {
  Area {
    x: @cut_x(span.from),
    y: margin + @size(span.row * @deck.pitch()),
    width: @size(@deck.measure(span)),
    height: @size(@deck.row_width(span.row)),
  }
}

// The room that a whole board would take. A row that's ripped thin needs it for labels and clicks.
pub fn Scale.room_for(self, span: Span) -> Area {
  Area { ..@span(span), height: @size(@deck.board_width) }
}

pub fn Scale.row(self, row: Row) -> Area {
  @room_for(Span { row, from: 0, to: @deck.last_joist() })
}

// Pans a zoomed drawing no farther than it takes to show a span.
pub fn Scale.panned_to(self, span: Span, zoom: Zoom) -> Zoom {
  area = @room_for(span)
  half_view = 0.5 / zoom.scale
  x = middle_to_show(area.x / drawing_width, area.width / drawing_width, zoom.x, half_view)
  y = middle_to_show(area.y / @height(), area.height / @height(), zoom.y, half_view)
  Zoom(scale: zoom.scale, x: x, y: y)
}

// All are fractions of one side of the drawing. Something long only has to fill half the view.
fn middle_to_show(start: F64, size: F64, middle: F64, half_view: F64) -> F64 {
  reach = half_view - min(size, half_view)
  middle.clamp(start - reach, start + size + reach)
}

// The two end joists are flush with the frame, and the others are centered on their marks.
pub fn Scale.joist(self, joist: Joist) -> Area {
  edge = (@deck.cut_line(joist) - joist_thickness / 2).clamp(0, @deck.length - joist_thickness)
  Area {
    x: @left + @size(edge),
    y: margin,
    width: @size(joist_thickness),
    height: @size(@deck.width),
  }
}

// A narrow last bay would put two joists' numbers on top of each other.
pub fn Scale.number_x(self, joist: Joist) -> F64 {
  x = @joist(joist).middle_x()
  if joist < @deck.last_joist() { x } else { max(x, @cut_x(joist - 1) + 1.5 * @font_size()) }
}

// Text has to fit on a board.
pub fn Scale.font_size(self) -> F64 { min(13.0, @size(@deck.board_width) * 0.64) }
