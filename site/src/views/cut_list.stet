// The numbered cut list, as a table and as a file for a spreadsheet.
import browser
import csv
import fields
import icons { Icon }
import extra/data_table { column }
import /site/src/job
import /site/src/pressing { PlanButton }
import /site/src/rules/cuts { Cut, BoardAccount, PartAccount }
import /site/src/rules/deck { Span }
import /site/src/rules/lengths { in_feet, in_inches }
import /site/src/selection
import /site/src/words
import ./tick { Tick }

data CutRow { number: Int, board: Text, length: Int, row: Int, cut: Cut, note: Text }
pub CutRow is fields.Fields

live rows = job.accounts.flat_map(account => {
  account.parts.flat_map(part => part.cuts.map(cut => row_for(account, part, cut)))
})

// cut_list.css finds a column's cells by their class, and its heading by its label.
live tick_column =
  column("tick", "Cut", sortable: false, width: 48, cell_class: "tick-cell", has_data: false)

live columns = [
  column("number", "No.", width: 68, cell_class: "number-cell"),
  column("board", "Board", sortable: false, width: 148, cell_class: "board-cell"),
  column("length", "Cut to", width: 124, cell_class: "length-cell"),
  column("row", "Row", width: 72, cell_class: "row-cell"),
  column(
    "joists",
    "Joists",
    sortable: false,
    width: 120,
    cell_class: "joists-cell",
    has_data: false,
  ),
  column("note", "Note", sortable: false, cell_class: "note-cell"),
]

fn row_for(account: BoardAccount, part: PartAccount, cut: Cut) -> CutRow {
  CutRow {
    number: cut.number,
    board: words.named_wood(part.wood, account.board),
    length: cut.length,
    row: cut.span.row + 1,
    cut,
    note: [rip_note(cut.span), what_comes_next(part, cut)].filter(it => it != "").join(" "),
  }
}

fn rip_note(span: Span) -> Text {
  if not job.deck.is_ripped(span.row) { return "" }
  "Rip to {in_inches(job.deck.row_width(span.row))} wide."
}

fn what_comes_next(part: PartAccount, cut: Cut) -> Text {
  next = part.cuts.first_where(other => other.number > cut.number and not other.is_ticked)
  if next is some(other) { return "Cut #{other.number} from the offcut" }

  // Said on every line, one offcut would read as several.
  if part.cuts.last() != cut { return "" }
  if part.leftover > 0 { return "{in_feet(part.leftover)} is left over" }
  if cut.sawdust == 0 { "Use its full length" } else { "Nothing is left" }
}

fn cell_text(row: CutRow, field: Str) -> Text {
  match field {
    "number" => "{row.number}"
    "board" => row.board
    "length" => "{in_feet(row.length)} ({in_inches(row.length)})"
    "row" => "{row.row}"
    "joists" => words.joists(row.cut.span)
    "tick" => if row.cut.is_ticked { "Yes" } else { "" }
    else => row.note
  }
}

fn download() {
  // The tick comes last, so that a sheet which reads the other columns still finds them.
  written = @columns[..] + [@tick_column]

  var file = csv.Writer.for_people(',')
  file.write_row(written.map(it => it.label))
  for row in @rows { file.write_row(written.map(it => cell_text(row, it.field))) }
  Files.download(File([file.take_text()], "cut-list.csv"))
}

fn show_on_drawing(span: Span) {
  selection.select(span)
  Window.scroll_into_view("drawing")
}

pub view CutList() {
  // Once the numbers are fixed, sorting by them would part a board's cuts.
  live table = data_table.table(
    @rows,
    row => words.place(row.cut.span),
    [@tick_column] + @columns[..],
    default_sort: if job.plan.is_sawing() { "" } else { "number" },
    is_paged: false,
  )

  <header>
    <p>"Mark each board with its letter, and each piece with its number. Tick it once it's cut."</p>
    <button class="small screen-only" disabled={@rows.is_empty()} on.click={download()}>
      <Icon name={icons.download}/>"Download CSV"
    </button>
  </header>
  <data_table.Table
    table={@table}
    label="Cut list"
    class="cut-table"
    cards={false}
    empty="Lay a piece, and its cut will be listed here."
  >
    view cell(row, field) {
      if field == "tick" {
        <Tick cut={row.cut} label="Piece {row.number} is cut"/>
      } else if field == "number" {
        <PlanButton
          subject={:stretch(row.cut.span)}
          class="link"
          aria-label="Show piece {row.number}"
          on.press={show_on_drawing(row.cut.span)}
        >
          "#{row.number}"
        </PlanButton>
      } else if field == "length" {
        <span class="measurement">{in_feet(row.length)}</span>
        " "
        <span class="measurement">"({in_inches(row.length)})"</span>
      } else {
        <span>{cell_text(row, field)}</span>
      }
    }
  </data_table.Table>
}
