import test_tabs { css, open_tab }
import /site/src/helpers {
  add_boards, fill_in, has_toast, news, offcuts, selected, sums, tab_with_new_job, whole_boards,
}
import /site/src/rules/deck { Deck }
import /site/src/rules/resizing { Measurement }

with test_tabs

test "a new spacing gives every piece back to its board, until it's undone" {
  tab = open_tab("/")
  fill_in(tab, "Joist spacing", "12")
  expect news(tab)
    == "The deck has 26 rows on 25 joists. 21 pieces had to come up, which you can undo."
  expect tab.count(css(".joist")) == 25 and offcuts(tab).is_empty()
  expect whole_boards(tab) == ["16' × 8", "14' × 5", "12' × 12", "10' × 6", "8' × 10"]

  tab.click("Undo")
  expect tab.value("Joist spacing") == `16"` and tab.count(css(".piece")) == 21
}

test "the selection doesn't outlast its row" {
  tab = open_tab("/")
  tab.click("Gap: Row 26, joists 1 to 19")
  fill_in(tab, "Deck width", "7.5")
  expect tab.value("Deck width") == `7' 6"`
  expect news(tab) == "The deck has 16 rows on 19 joists."
  expect selected(tab) == "Row 9, joists 15 to 19"
}

test "a wider saw cut shortens the offcuts" {
  tab = open_tab("/")
  tab.click("More")
  fill_in(tab, "Saw cut", "1/4")
  expect offcuts(tab) == [`6' 7 1/2"`]
}

test "a higher minimum takes up the pieces that are too short" {
  tab = open_tab("/")
  expect tab.is_visible("Piece: Row 8, joists 17 to 19")
  tab.type("Shortest piece", "4 joists")
  expect tab.is_visible("Gap: Row 8, joists 8 to 19")
}

test "a mistake is explained, and changes nothing" {
  tab = open_tab("/")
  (typed, reason) = each(
    ("long", "Couldn't read “long”."),
    ("", "Type a length such as"),
    ("61", "Deck length has to be from 4' to 60'."),
  )
  fill_in(tab, "Deck length", typed)
  expect has_toast(tab, reason)
  expect tab.value("Deck length") == "24'" and tab.is_disabled("Undo")
}

test "a deck can't be too short for the shortest piece" {
  tab = open_tab("/")
  tab.type("Shortest piece", "5 joists")
  fill_in(tab, "Deck length", "4")
  expect has_toast(tab, "A deck with 4 joists has no room for a piece that spans 5.")
}

test "an overhang lengthens the end pieces, and takes up those that have no wood for it" {
  tab = open_tab("/")
  tab.click("More")
  fill_in(tab, "End overhang", "1")
  expect tab.texts(css("#stretch-2-0, #stretch-2-4"))
      .map(text => Text(text.cut_text(" · ").1 else ""))
    == [`5' 5"`, `13' 4"`]
  expect selected(tab) == "Row 1, joists 1 to 19"
}

test "a wider stagger flags more joints" {
  tab = open_tab("/")
  tab.click("More")
  tab.type("Joints in neighboring rows", "At least 3 joists apart")
  expect tab.texts(css(".flags span")) == [
    "Rows 3 and 4: joints on joists 5 and 7 are too close.",
    "Rows 6 and 7: joints line up on joist 13.",
    "Rows 8 and 9: joints on joists 8 and 6 are too close.",
    "Rows 8 and 9: joints on joists 17 and 15 are too close.",
  ]
}

test "the selection stays through a change to any field that leaves its place on the deck" {
  set_time_limit(120s)

  tab = open_tab("/")
  tab.click("More")
  (kind, place) = each(("Gap", "Row 20, joists 1 to 19"), ("Piece", "Row 3, joists 5 to 15"))
  tab.click("{kind}: {place}")

  for measurement in Measurement.all {
    // A new spacing takes up every piece.
    if measurement == :spacing and kind == "Piece" { continue }
    fill_in(tab, measurement.label, measurement.unit.show(measurement.get(Deck {}) + 1))
    expect selected(tab) == place
  }

  for (field, option) in [
    ("Shortest piece", "2 joists"),
    ("Joints in neighboring rows", "At least 3 joists apart"),
  ] {
    tab.type(field, option)
    expect selected(tab) == place
  }
}

test "a piece stays when the overhang shrinks, and is cut shorter" {
  tab = tab_with_new_job()
  tab.click("More")
  fill_in(tab, "End overhang", "1")
  add_boards(tab, 1, "16")
  tab.click("Use 16' board")
  expect news(tab).starts_with(`Laid 14' 9" in row 1.`)

  fill_in(tab, "End overhang", "0")
  expect tab.is_visible("Piece: Row 1, joists 1 to 12")
  expect sums(tab) == [`14' 8" + 1/8" saw + 1' 3 7/8" left = 16'`]
}
