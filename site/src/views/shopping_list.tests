import test_tabs { BrowserTab, css, open_tab }
import /site/src/helpers {
  figure, fill_in, news, open_file, open_prices, set_price, show_list, stop_selling, sums,
  tab_with_new_job,
}

with test_tabs

const cheapest_button = "Buy the cheapest that will do"

// The third piece is cut from the first new board's offcut.
fn tab_with_three_to_buy() -> BrowserTab {
  tab = open_tab("/")
  for pick in ["Buy 12' board", "Buy 12' board", `Use 6' 7 7/8" offcut`, "Buy 8' board"] {
    tab.click(pick)
  }

  show_list(tab, "Shopping list")
  tab
}

test "the shopping list has each new board once" {
  tab = tab_with_three_to_buy()
  cells = tab.texts(css(".shopping-table tbody td")).filter(cell => cell != "")
  expect cells[..5] == [`8' deck board, 5 1/2" wide`, "1", "$11.50", "$11.50", "Mark as AR"]
  expect cells[5..10] == [`12' deck board, 5 1/2" wide`, "2", "$17.25", "$34.50", "Mark as AP, AQ"]
  expect tab.texts(css(".total")) == ["$46.00"]
  expect tab.is_visible("This is only for what's laid. There's still 384' to cover.")

  // Ten rows cross 19 joists each, and there's a second piece on the joist at each of 15 joints.
  expect cells[10..12] == ["Deck screw", "410"]
}

test "the list can be copied" {
  tab = tab_with_three_to_buy()
  tab.click("Copy the list")
  expect tab.copied() == """
    1 × 8' deck board, 5 1/2" wide
    2 × 12' deck board, 5 1/2" wide
    410 × Deck screw
    This is only for what's laid. There's still 384' to cover.
    """
}

test "the copy for a covered deck has no warning" {
  tab = tab_with_new_job()
  fill_in(tab, "Deck length", "8")
  fill_in(tab, "Deck width", "1")
  for _ in 0..3 { tab.click("Buy 8' board") }
  show_list(tab, "Shopping list")
  tab.click("Copy the list")
  expect tab.copied() == """
    3 × 8' deck board, 5 1/2" wide
    42 × Deck screw
    """
}

test "a length that's no longer sold is marked on screen, in the copy and on paper" {
  tab = tab_with_new_job()
  tab.click("Buy 20' board")
  stop_selling(tab, [20])
  show_list(tab, "Shopping list")
  marked = `20' deck board, 5 1/2" wide (no longer sold)`
  expect tab.is_visible(marked) and tab.texts(css(".total")) == ["$33.00"]
  expect tab.is_disabled(cheapest_button)

  tab.click("Copy the list")
  expect tab.copied() == """
    1 × 20' deck board, 5 1/2" wide (no longer sold)
    32 × Deck screw
    This is only for what's laid. There's still 604' to cover.
    """

  show_list(tab, "Cut list")
  tab.set_printing(true)
  expect tab.is_visible(marked) and not tab.is_visible(cheapest_button)
}

test "the total follows a new price, and ignores one that makes no sense" {
  tab = tab_with_three_to_buy()
  set_price(tab, 12, "600.05")
  set_price(tab, 8, each("0", "free"))
  expect tab.texts(css(".total")) == ["$1,211.60"]
}

test "with nothing for sale, filling the deck uses up the pile and says that gaps are left" {
  tab = open_tab("/")
  stop_selling(tab)
  expect tab.is_visible("No length is for sale.")

  tab.click("Fill the rest")
  expect news(tab).ends_with("No wood was found for the gaps that are left.")
  expect figure(tab, "Covered") == ["75%", "152' to go"]
  expect figure(tab, "From the pile") == ["41 boards", "0 not used"]
  expect figure(tab, "To buy") == ["0 boards", "$0.00"]
}

test "a price isn't lost to a click outside its dialog" {
  tab = tab_with_three_to_buy()
  open_prices(tab)
  tab.type("Price for 8'", "10")
  tab.point_at(css("dialog"), -20.0, 20.0)
  tab.pointer_down()
  tab.pointer_up()
  expect tab.texts(css(".total")) == ["$44.50"]
}

// The total as it is, and as the button would make it.
fn totals(tab: BrowserTab) -> List<Text> { tab.texts(css(".total, #cheapest-total strong")) }

fn tab_with_one_to_buy(deck_length: Str, feet: Int) -> BrowserTab {
  tab = tab_with_new_job()
  fill_in(tab, "Deck length", deck_length)
  tab.click("Buy {feet}' board")
  show_list(tab, "Shopping list")
  tab
}

test "a cheaper board is offered, and taking it is one step to undo" {
  tab = tab_with_one_to_buy(`5' 4"`, 20)
  expect totals(tab) == ["$33.00", "$11.50"]
  tab.click(cheapest_button)
  expect news(tab) == "Changed the length of 1 board to buy. New boards come to $11.50."
  expect sums(tab) == [`5' 4" + 1/8" saw + 2' 7 7/8" left = 8'`]
  expect totals(tab) == ["$11.50", "$11.50"] and tab.is_disabled(cheapest_button)

  tab.click("Undo")
  expect sums(tab) == [`5' 4" + 1/8" saw + 14' 7 7/8" left = 20'`]

  stop_selling(tab, [8])
  for feet in [10, 12] { set_price(tab, feet, "$14.50") }
  tab.click(cheapest_button)
  expect sums(tab) == [`5' 4" + 1/8" saw + 4' 7 7/8" left = 10'`]
}

test "the cheaper board has room for the saw cut between its pieces" {
  tab = tab_with_one_to_buy("4", 20)
  tab.click(`Use 15' 11 7/8" offcut`)
  (kerf, total, sum) = each(
    ("1/8", "$14.50", `4' + 4' + 1/4" saw + 1' 11 3/4" left = 10'`),
    ("0", "$11.50", "4' + 4' = 8'"),
  )
  tab.click("More")
  fill_in(tab, "Saw cut", kerf)
  expect totals(tab) == ["$33.00", total]
  tab.click(cheapest_button)
  expect sums(tab) == [sum]
}

test "a length that's no longer sold gives way to a dearer one" {
  tab = tab_with_one_to_buy("8", 8)
  expect tab.is_disabled(cheapest_button)
  stop_selling(tab, [8])
  expect totals(tab) == ["$11.50", "$14.50"]
  tab.click(cheapest_button)
  expect tab.is_visible(`10' deck board, 5 1/2" wide`) and totals(tab) == ["$14.50", "$14.50"]
}

// Its one piece is 16', from an 18' board to buy, and only 16' boards have a price.
const job_with_unpriced_board = """
  \{"plan":\{"deck":\{},"boards":[[0,\{"length":3456,"origin":"to_buy"}]],
  "pieces":[\{"span":\{"row":0,"from":0,"to":12},"board":0}]},
  "offers":[\{"length":3072,"price":23.00}]}
  """

test "a length that has no price is listed with no cost, and gives way to one that's sold" {
  tab = open_tab("/")
  open_file(tab, job_with_unpriced_board)
  show_list(tab, "Shopping list")
  expect tab.texts(css(".shopping-table tbody td"))[..5]
    == [`18' deck board, 5 1/2" wide (no longer sold)`, "1", "No price", "", "Mark as A"]
  expect totals(tab) == ["$0.00", "$23.00"]

  tab.click(cheapest_button)
  expect tab.texts(css(".shopping-table tbody td"))[..5]
    == [`16' deck board, 5 1/2" wide`, "1", "$23.00", "$23.00", "Mark as A"]
  expect totals(tab) == ["$23.00", "$23.00"]
}

test "boards that have been bought are on hand, with the same letters and pieces" {
  tab = tab_with_three_to_buy()
  pieces = tab.texts(css(".piece"))
  tab.click("I bought these")
  expect news(tab) == "Put 3 new boards on hand." and tab.is_disabled("I bought these")
  expect figure(tab, "From the pile") == ["21 boards", "23 not used"]
  expect figure(tab, "To buy") == ["0 boards", "$0.00"]
  expect tab.texts(css(".piece.on_hand")) == pieces

  tab.click("Undo")
  expect tab.texts(css(".total")) == ["$46.00"]
}
