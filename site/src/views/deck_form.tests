import test_tabs { css, open_tab }
import /site/src/helpers { fill_in, has_toast, news, offcuts, selected, whole_boards }

with test_tabs

test "a new spacing gives every piece back to its board, until it's undone" {
  tab = open_tab("/")
  fill_in(tab, "Joist spacing", "12")
  expect news(tab)
    == "The deck has 26 rows on 25 joists. 21 pieces had to come up, which you can undo."
  expect tab.count(css(".joist")) == 25 and offcuts(tab).is_empty()
  expect whole_boards(tab) == ["16' × 8", "14' × 5", "12' × 12", "10' × 6", "8' × 10"]

  tab.click("Undo")
  expect tab.value("Joist spacing") == `16"` and tab.count(css(".piece")) == 21
}

test "the selection doesn't outlast its row" {
  tab = open_tab("/")
  tab.click("Gap: Row 26, joists 1 to 19")
  fill_in(tab, "Deck width", "7.5")
  expect tab.value("Deck width") == `7' 6"`
  expect news(tab) == "The deck has 16 rows on 19 joists."
  expect selected(tab) == "Row 9, joists 15 to 19"
}

test "a wider saw cut shortens the offcuts" {
  tab = open_tab("/")
  tab.click("More")
  fill_in(tab, "Saw cut", "1/4")
  expect offcuts(tab) == [`6' 7 1/2"`]
}

test "a higher minimum takes up the pieces that are too short" {
  tab = open_tab("/")
  expect tab.is_visible("Piece: Row 8, joists 17 to 19")
  tab.type("Shortest piece", "4 joists")
  expect tab.is_visible("Gap: Row 8, joists 8 to 19")
}

test "a mistake is explained, and changes nothing" {
  tab = open_tab("/")
  (typed, reason) = each(
    ("long", "Couldn't read “long”."),
    ("", "Type a length such as"),
    ("61", "Deck length has to be from 4' to 60'."),
  )
  fill_in(tab, "Deck length", typed)
  expect has_toast(tab, reason)
  expect tab.value("Deck length") == "24'" and tab.is_disabled("Undo")
}

test "a deck can't be too short for the shortest piece" {
  tab = open_tab("/")
  tab.type("Shortest piece", "5 joists")
  fill_in(tab, "Deck length", "4")
  expect has_toast(tab, "A deck with 4 joists has no room for a piece that spans 5.")
}
