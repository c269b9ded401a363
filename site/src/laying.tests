import test_tabs { css, open_tab }
import ./helpers {
  add_boards, cut_rows, fill_in, has_toast, news, offcuts, selected, stop_selling, tab_with_new_job,
  whole_boards,
}

with test_tabs

test "a board is cut back to a joist, and its remainder goes back to the pile" {
  tab = open_tab("/")
  expect selected(tab) == "Row 9, joists 15 to 19"
  expect whole_boards(tab) == ["16' × 3", "14' × 4", "12' × 5", "10' × 5", "8' × 6"]
  expect tab.texts(css(".shelf.whole .outcome"))[0] == `Cut 5' 4", leaves 10' 7 7/8"`

  tab.click("Use 16' board")
  expect news(tab) == `Laid 5' 4" in row 9. Board F has 10' 7 7/8" left in the pile.`
  expect whole_boards(tab)[0] == "16' × 2"
  expect offcuts(tab) == [`10' 7 7/8"`, `6' 7 3/4"`]
  expect selected(tab) == "Row 10, joists 1 to 19"

  // The saw cut has left this offcut an eighth of an inch short of the ninth joist.
  tab.click(`Use 10' 7 7/8" offcut`)
  expect selected(tab) == "Row 10, joists 8 to 19"
  expect offcuts(tab) == [`6' 7 3/4"`]
  expect tab.is_visible(`4 scraps too short to lay, 3' 11 1/8" in all`)
}

test "removing a piece doesn't bring back an offcut that has been used" {
  tab = open_tab("/")
  tab.click("Use 16' board")
  tab.click(`Use 10' 7 7/8" offcut`)

  tab.click("Piece: Row 9, joists 15 to 19")
  expect tab.count(css(".same-board")) == 2
  tab.click("Remove")
  expect whole_boards(tab)[0] == "16' × 2"
  expect offcuts(tab) == [`6' 7 7/8"`, `6' 7 3/4"`]

  tab.click("Piece: Row 10, joists 1 to 8")
  tab.click("Remove")
  expect news(tab) == "Removed a piece from row 10. Board F is whole again."
  expect whole_boards(tab)[0] == "16' × 3"
  expect offcuts(tab) == [`6' 7 3/4"`]
}

test "a new board's offcut goes when its last piece does" {
  tab = open_tab("/")
  tab.click("Buy 20' board")
  expect offcuts(tab) == [`14' 7 7/8"`, `6' 7 3/4"`]
  tab.click("Piece: Row 9, joists 15 to 19")
  tab.click("Remove")
  expect news(tab) == "Removed a piece from row 9. Board AP is off the shopping list."
  expect offcuts(tab) == [`6' 7 3/4"`]
}

test "any row can be started, from either end" {
  tab = open_tab("/")
  tab.click("Gap: Row 20, joists 1 to 19")
  tab.click("From the right")
  tab.click("Use 8' board")
  expect tab.is_visible("Piece: Row 20, joists 13 to 19")
  expect selected(tab) == "Row 20, joists 1 to 13"
}

test "a piece can be swapped for other wood that's long enough" {
  tab = open_tab("/")
  tab.click("Piece: Row 2, joists 1 to 10")
  expect tab.is_disabled("Use 10' board")
  tab.click("Use 16' board")
  expect whole_boards(tab)[..3] == ["16' × 2", "14' × 4", "12' × 6"]
  expect tab.is_visible("12' from board F. Pick wood to swap it.")
}

test "a joint that lines up is foretold, and then flagged" {
  tab = open_tab("/")
  tab.click("Gap: Row 20, joists 1 to 19")
  tab.click("Use 8' board")
  tab.click("Gap: Row 21, joists 1 to 19")
  tab.hover("Use 12' board")
  expect tab.texts(css(".preview")) == ["12'"]
  tab.hover("Use 8' board")
  expect tab.texts(css(".preview")) == ["8', joint too close"]
  tab.click("Use 8' board")
  expect tab.count(css(".flag")) == 2 and tab.count(css(".preview")) == 0
}

test "a piece is drawn from the center of one joist to the center of another" {
  tab = open_tab("/")
  piece = tab.bounding_box("Piece: Row 3, joists 5 to 15")
  centers = tab.bounding_boxes(css(".joist")).map(joist => joist.x + joist.width / 2.0)
  expect (piece.x - centers[4]).abs() < 1.0
  expect (piece.x + piece.width - centers[14]).abs() < 1.0

  // A real pointer has to get through the frame that pans the drawing.
  tab.click("Piece: Row 3, joists 5 to 15")
  expect selected(tab) == "Row 3, joists 5 to 15"
}

test "Stagger moves a flagged joint clear" {
  tab = open_tab("/")
  expect tab.texts(css(".flags span")) == ["Rows 6 and 7: joints line up on joist 13."]
  tab.click("Stagger")
  expect news(tab)
    == "Moved a joint in row 7 to joist 11. The piece that grew now comes from board U (12')."
  expect tab.count(css(".flag")) == 0 and not tab.is_visible("Stagger")

  // The 8 foot board has come back, and each of the two new cuts has left a scrap.
  expect whole_boards(tab)[2..] == ["12' × 4", "10' × 5", "8' × 7"]
  expect tab.is_visible(`5 scraps too short to lay, 6' 7 1/8" in all`)
}

test "Stagger says so if it has to buy a board" {
  tab = open_tab("/")
  tab.click("Fill the rest")
  tab.click("Stagger")
  expect news(tab).ends_with("(new 12').") and tab.count(css(".flag")) == 0
}

test "a piece's end moves a joist at a time, down to the minimum" {
  tab = open_tab("/")
  tab.click("Piece: Row 6, joists 1 to 4")
  expect tab.is_disabled("Move the left end left")
  for _ in 0..2 { tab.click("Move the right end left") }
  expect selected(tab) == "Row 6, joists 1 to 3" and tab.is_visible("Piece: Row 6, joists 3 to 13")
  expect has_toast(tab, "Every piece has to span at least 3 joists.")
}

test "an end can be moved off either end of the deck, and back" {
  tab = tab_with_new_job()
  add_boards(tab, 1, "24")
  tab.click("Use 24' board")
  tab.click("Piece: Row 1, joists 1 to 19")

  (end, inward, outward, shorter) =
    each(("left", "right", "left", "2 to 19"), ("right", "left", "right", "1 to 18"))
  tab.click("Move the {end} end {inward}")
  expect selected(tab) == "Row 1, joists {shorter}"
  tab.click("Move the {end} end {outward}")
  expect selected(tab) == "Row 1, joists 1 to 19"
  expect tab.is_visible("24' from board A. Pick wood to swap it.")
}

test "a stub is pointed out, and can be closed by lengthening its neighbor" {
  tab = open_tab("/")
  tab.click("Use 8' board")
  tab.click("Piece: Row 9, joists 15 to 19")
  tab.click("Move the right end left")
  expect tab.is_visible("Rows 8 and 9: joints on joists 17 and 18 are too close.")
  tab.click(css(".stub"))
  expect tab.has_text(css(".selected-stretch"), "too short for a piece")
  expect tab.is_disabled("Use 8' board")

  tab.click("Piece: Row 9, joists 15 to 18")
  tab.click("Move the right end right")
  expect tab.count(css(".stub")) == 0
}

test "with no wood to spare, Stagger and a piece's end say why no joint can move" {
  tab = tab_with_new_job()
  fill_in(tab, "Deck length", "16")
  add_boards(tab, 4, "8")
  stop_selling(tab)
  for _ in 0..4 { tab.click("Use 8' board") }
  expect tab.texts(css(".flags span")) == ["Rows 1 and 2: joints line up on joist 7."]
  laid = cut_rows(tab)

  tab.click("Stagger")
  expect has_toast(tab, "Neither joint can move clear. Remove a piece, and try again.")
  for label in ["Piece 1 is cut", "Stagger"] { tab.click(label) }
  expect has_toast(tab, "#1 is already cut, and the other joint can't move clear.")
  for label in ["Show piece 3", "Move the right end right"] { tab.click(label) }
  expect has_toast(tab, "No wood in the pile is long enough for that.")
  expect cut_rows(tab) == laid
}
