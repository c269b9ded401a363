import test_tabs { css, open_tab }
import ./helpers {
  add_boards, cut_rows, figure, fill_in, news, selected, show_list, tab_with_new_job,
}

with test_tabs

test "a first visit shows a deck that's partly laid" {
  tab = open_tab("/")
  expect tab.count(css(".joist")) == 19
  expect tab.count(css(".piece")) == 21
  expect tab.count(css(".flag")) == 1
  expect tab.texts(css(".piece"))[..2] == ["#1 A · 16'", `#2 B · 5' 4"`]
}

test "the figures follow what's laid" {
  tab = open_tab("/")
  tab.click("Buy 20' board")

  // Nine of the 26 rows are laid, which is 216 feet, from 220 feet on hand and 20 new. The saw has
  // made eight cuts, and so taken an inch.
  expect figure(tab, "Covered") == ["34%", "408' to go"]
  expect figure(tab, "From the pile") == ["18 boards", "23 not used"]
  expect figure(tab, "To buy") == ["1 board", "$33.00"]
  expect figure(tab, "Offcuts and scraps") == [`23' 11"`, "From 5 boards"]
  expect figure(tab, "Pieces cut") == ["0 of 22", "Numbers may change"]
}

test "Fill the rest covers the deck, as one step to undo" {
  tab = open_tab("/")
  tab.click("Stagger")
  tab.click("Fill the rest")
  expect news(tab).ends_with("The deck is covered.") and selected(tab) == "The deck is covered"
  expect figure(tab, "Covered") == ["100%", "Nothing to go"]
  expect figure(tab, "From the pile") == ["41 boards", "0 not used"]
  expect tab.count(css(".gap, .flag")) == 0 and tab.is_disabled("Fill the rest")

  tab.click("Undo")
  expect tab.count(css(".piece")) == 21
}

test "the page fits a phone" {
  tab = open_tab("/")
  tab.resize(360, 740)
  show_list(tab, each("Cut list", "Board by board", "Shopping list"))
  expect not tab.overflows_horizontally(css("html"))
}

test "clicking and typing at random breaks nothing" {
  set_time_limit(120s)
  tab = open_tab("/")
  tab.run_random_steps(80)
}

test "README.md's first job goes as it's shown there" {
  tab = tab_with_new_job()
  fill_in(tab, "Deck length", "16")
  fill_in(tab, "Deck width", `1' 4 3/4"`)
  add_boards(tab, 2, "12")
  for _ in 0..2 { tab.click("Use 12' board") }
  expect news(tab) == `Laid 4' in row 1. Board B has 7' 11 7/8" left in the pile.`

  tab.click("Fill the rest")
  expect news(tab) == "Laid 3 pieces. The deck is covered."
  expect cut_rows(tab) == [
    `#1 | A (12') | 12' (144") | 1 | 1 to 10 | Use its full length`,
    `#2 | B (12') | 4' (48") | 1 | 10 to 13 | Cut #3 from the offcut`,
    `#3 | B (12') | 6' 8" (80") | 2 | 1 to 6 | 1' 3 3/4" is left over`,
    `#4 | C (new 10') | 9' 4" (112") | 2 | 6 to 13 | 7 7/8" is left over`,
    `#5 | D (new 16') | 16' (192") | 3 | 1 to 13 | Use its full length`,
  ]

  show_list(tab, "Shopping list")
  expect tab.texts(css(".total")) == ["$37.50"]
  expect tab.texts(css(".shopping-table tbody td")).chunks(5).map(row => row.join(" | ")) == [
    `10' deck board, 5 1/2" wide | 1 | $14.50 | $14.50 | Mark as C`,
    `16' deck board, 5 1/2" wide | 1 | $23.00 | $23.00 | Mark as D`,
    "Deck screw | 82 |  |  | Two wherever a piece is on a joist",
  ]
}
