// What to buy at the lumberyard.
import fields
import icons { Icon }
import extra/data_table { column }
import widgets/toasts
import /site/src/buying
import /site/src/job
import /site/src/rules/cuts { board_name }
import /site/src/rules/lengths { in_feet, in_inches }
import /site/src/rules/shopping { Line, screw_count }
import /site/src/words { dollars }

data Item { quantity: Int, name: Text, note: Text, price: Text = "", cost: Text = "" }
pub Item is fields.Fields

live items = job.shopping_list.map(line => boards(line)) + screws()

live warning: Text? = if job.bare_length > 0 {
  "This is only for what's laid. There's still {in_feet(job.bare_length)} to cover."
} else {
  none
}

live columns = [
  column("name", "Item", sortable: false),
  column("quantity", "Quantity", sortable: false, width: 104, numeric: true),
  column("price", "Each", sortable: false, width: 104, numeric: true),
  column("cost", "Cost", sortable: false, width: 104, numeric: true),
  column("note", "Note", sortable: false),
]

fn boards(line: Line) -> Item {
  name = "{in_feet(line.length)} deck board, {in_inches(job.deck.board_width)} wide"
  Item {
    quantity: line.boards.size,
    name: if line.is_sold { name } else { "{name} (no longer sold)" },
    note: "Mark as {line.boards.map(id => board_name(id)).join(", ")}",
    price: line.price.map(price => dollars(price)) else "No price",
    cost: if line.price is none { "" } else { dollars(line.cost()) },
  }
}

fn screws() -> List<Item> {
  if job.plan.pieces.is_empty() { return [] }
  [
    Item {
      quantity: screw_count(job.plan),
      name: "Deck screw",
      note: "Two wherever a piece is on a joist",
    },
  ]
}

action copy_list() {
  skip if running

  var lines = @items.map(item => "{item.quantity} × {item.name}")
  if @warning is some(last_line) { lines.push(last_line) }

  if await Clipboard.write(lines.join("\n")) {
    toasts.show("The shopping list is copied.", kind: :success)
  } else {
    toasts.show("This browser wouldn't copy the list.", kind: :error)
  }
}

pub view ShoppingList() {
  live table = data_table.table(@items, item => item.name, @columns, is_paged: false)

  <header>
    <p>"New boards come to " <strong class="total">{dollars(job.total_cost)}</strong> "."</p>
    <button class="small screen-only" disabled={@items.is_empty()} on.click={copy_list()}>
      <Icon name={icons.clipboard}/>"Copy the list"
    </button>
  </header>
  <div class="stack">
    <div class="row screen-only">
      <button
        class="small"
        aria-describedby="cheapest-total"
        disabled={buying.cheapest == job.plan}
        on.click={buying.buy_cheapest()}
      >
        "Buy the cheapest that will do"
      </button>
      <span id="cheapest-total">
        "for " <strong>{dollars(buying.cheapest_total)}</strong> " in all"
      </span>
      <button class="small end" disabled={job.shopping_list.is_empty()} on.click={buying.buy_all()}>
        "I bought these"
      </button>
    </div>
    if @warning is some(warning) { <p class="alert warning">{warning}</p> }
    <data_table.Table
      table={@table}
      label="Shopping list"
      class="shopping-table"
      empty="There's nothing to buy yet."
    />
  </div>
}
