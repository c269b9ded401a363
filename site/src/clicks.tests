import test_tabs { BrowserTab, css, open_blank_tab, open_tab }
import ./helpers { cut_rows, news, progress, selected }

with test_tabs

// The example, with a measurement typed and the cursor still in its field.
fn after_typing(field: Str, typed: Str, is_phone: Bool = false) -> BrowserTab {
  tab = open_blank_tab()
  if is_phone {
    tab.add_touch_screen()
    tab.resize(390, 800)
  }

  tab.visit("/")
  tab.type(field, typed)
  tab
}

test "a tick straight after a measurement marks the piece that was pressed" {
  set_time_limit(120s)

  (field, typed, number, lost) = each(("Deck length", `24' 1"`, 8, 6), ("Deck width", "3", 7, 5))
  is_phone = each(false, true)
  tab = after_typing(field, typed, is_phone)
  if is_phone { tab.tap("Piece 9 is cut") } else { tab.click("Piece 9 is cut") }

  expect tab.is_visible("Cut piece: Row 3, joists 5 to 15") and progress(tab) == "1 of {21 - lost}"
  expect cut_rows(tab).any(row => row.starts_with("#{number} | I (14') | 13' 4\""))
  expect tab.is_checked("Piece {number} is cut") and tab.count(css("tbody input:checked")) == 1
  expect news(tab).contains("{lost} pieces had to come up")
  expect news(tab).ends_with("#{number} is cut, which makes 1 of {21 - lost}.")
}

const six_came_up =
  "The deck has 26 rows on 19 joists. 6 pieces had to come up, which you can undo."

test "nothing is ticked if the measurement takes the piece up, or changes its size" {
  tab = after_typing("Deck length", `24' 1"`)
  tab.click("Piece {each(5, 3)} is cut")
  expect progress(tab) == "0 of 15" and tab.count(css("tbody input:checked")) == 0
  expect tab.value("Deck length") == `24' 1"` and news(tab) == six_came_up
}

test "a cut's number selects its piece, though the measurement renumbers it" {
  tab = after_typing("Deck length", `24' 1"`)
  tab.click("Show piece 9")
  expect selected(tab) == "Row 3, joists 5 to 15"
  expect tab.value("Deck length") == `24' 1"` and news(tab) == six_came_up
}

test "a pick is laid in the gap that it was shown for, though the measurement opens an earlier one" {
  tab = after_typing("Deck length", `24' 1"`)
  expect selected(tab) == "Row 9, joists 15 to 19"
  tab.click("Use 16' board")
  expect tab.is_visible("Piece: Row 9, joists 15 to 19") and progress(tab) == "0 of 16"
  expect tab.is_visible("Gap: Row 1, joists 13 to 19")
  expect news(tab) == six_came_up + ` Laid 5' 5" in row 9. Board F has 10' 6 7/8" left in the pile.`
}
