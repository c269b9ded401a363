import test_tabs { css, open_tab }
import ./helpers { figure, news, selected, show_list }

with test_tabs

test "a first visit shows a deck that's partly laid" {
  tab = open_tab("/")
  expect tab.count(css(".joist")) == 19
  expect tab.count(css(".piece")) == 21
  expect tab.count(css(".flag")) == 1
  expect tab.texts(css(".piece"))[..2] == ["#1 A · 16'", `#2 B · 5' 4"`]
}

test "the figures follow what's laid" {
  tab = open_tab("/")
  tab.click("Buy 20' board")

  // Nine of the 26 rows are laid, which is 216 feet, from 220 feet on hand and 20 new. The saw has
  // made eight cuts, and so taken an inch.
  expect figure(tab, "Covered") == ["34%", "408' to go"]
  expect figure(tab, "From the pile") == ["18 boards", "23 not used"]
  expect figure(tab, "To buy") == ["1 board", "$33.00"]
  expect figure(tab, "Offcuts and scraps") == [`23' 11"`, "From 5 boards"]
  expect figure(tab, "Pieces cut") == ["0 of 22", "Numbers may change"]
}

test "Fill the rest covers the deck, as one step to undo" {
  tab = open_tab("/")
  tab.click("Stagger")
  tab.click("Fill the rest")
  expect news(tab).ends_with("The deck is covered.") and selected(tab) == "The deck is covered"
  expect figure(tab, "Covered") == ["100%", "Nothing to go"]
  expect figure(tab, "From the pile") == ["41 boards", "0 not used"]
  expect tab.count(css(".gap, .flag")) == 0 and tab.is_disabled("Fill the rest")

  tab.click("Undo")
  expect tab.count(css(".piece")) == 21
}

test "the page fits a phone" {
  tab = open_tab("/")
  tab.resize(360, 740)
  show_list(tab, each("Cut list", "Board by board", "Shopping list"))
  expect not tab.overflows_horizontally(css("html"))
}

test "clicking and typing at random breaks nothing" {
  set_time_limit(120s)
  tab = open_tab("/")
  tab.run_random_steps(80)
}
