import test_tabs { BrowserTab, css, open_tab }
import ./helpers {
  add_boards, choose_from_job_menu, counting, cut_rows, figure, fill_in, has_toast, news, numbers,
  offcuts, open_file, progress, selected, show_list, sums, tab_on_phone, tab_with_new_job,
  whole_boards,
}

with test_tabs

test "while a piece is ticked the numbers stay, and none is used twice" {
  tab = open_tab("/")
  tab.click("Piece 3 is cut")
  tab.reload()
  expect tab.is_checked("Piece 3 is cut") and progress(tab) == "1 of 21"

  tab.click("Show piece 1")
  tab.click("Remove")
  expect news(tab).ends_with("Board A is whole again.") and numbers(tab) == counting(2, 21)

  for number in [22, 23] {
    if number == 23 {
      tab.click("Show piece 22")
      tab.click("Remove")
    }

    tab.click("Gap: Row 9, joists 15 to 19")
    tab.click(`Use 6' 7 3/4" offcut`)
    expect numbers(tab) == "{counting(2, 8)} #{number} {counting(9, 21)}"
    expect cut_rows(tab)[6].ends_with("Cut #{number} from the offcut")
  }

  tab.click("Piece 3 is cut")
  expect numbers(tab) == counting(1, 21) and progress(tab) == "0 of 21"
}

test "a selected piece can be ticked, as one step to undo" {
  tab = open_tab("/")
  tab.click("Piece: Row 3, joists 15 to 19")
  tab.click("#3 is cut")
  expect news(tab) == "#3 is cut, which makes 1 of 21." and tab.is_checked("Piece 3 is cut")
  expect tab.has_text(css(".selected-stretch"), "#3 can't be swapped, moved or removed.")
  expect tab.is_disabled("Use 16' board") and not tab.is_visible("Remove")
  expect cut_rows(tab)[1].ends_with("Cut #4 from the offcut")

  tab.press("ctrl+z")
  expect not tab.is_checked("#3 is cut") and not tab.is_checked("Piece 3 is cut")
  expect tab.is_visible("Remove") and tab.is_disabled("Undo")
}

test "a swap on the filled example renumbers nothing" {
  tab = open_tab("/")
  tab.click("Fill the rest")
  tab.click("Piece 3 is cut")
  labels = tab.texts(css(".cut-number"))
  tab.click("Show piece 1")
  tab.click("Buy 20' board")
  expect tab.is_visible("#1 is cut") and selected(tab) == "Row 1, joists 1 to 13"
  expect tab.texts(css(".cut-number")) == labels[1..] + labels[..1]
}

test "a tick buys its board, and I bought these buys the rest" {
  tab = tab_with_new_job()
  fill_in(tab, "Deck length", `5' 4"`)
  for feet in [20, 16] { tab.click("Buy {feet}' board") }
  expect figure(tab, "To buy") == ["2 boards", "$56.00"]
  tab.click("Piece 1 is cut")
  expect news(tab).ends_with("Board A is now on hand.")
  expect figure(tab, "To buy") == ["1 board", "$23.00"]
  tab.click("Piece 1 is cut")
  expect figure(tab, "To buy") == ["1 board", "$23.00"]

  show_list(tab, "Shopping list")
  tab.click("Buy the cheapest that will do")
  expect figure(tab, "To buy") == ["1 board", "$11.50"]
  tab.click("I bought these")
  expect figure(tab, "To buy") == ["0 boards", "$0.00"] and tab.is_disabled("I bought these")
  show_list(tab, "Cut list")
  expect cut_rows(tab).map(row => Text(row.first_bytes(12))) == ["#1 | A (20')", "#2 | B (8') "]
  tab.click("Undo")
  expect figure(tab, "To buy") == ["1 board", "$11.50"]
}

test "a cut piece and its joints stay put, so Stagger moves the other joint" {
  tab = open_tab("/")
  tab.click("Piece 6 is cut")
  tab.click("Cut piece: Row 7, joists 1 to 13")
  tab.press("delete")
  expect has_toast(tab, "#6 is already cut") and progress(tab) == "1 of 21"

  tab.reload()
  tab.click("Show piece 21")
  tab.click("Move the left end {each("left", "right")}")
  expect has_toast(tab, "#6 is already cut") and selected(tab) == "Row 7, joists 13 to 19"

  tab.click("Stagger")
  expect news(tab).starts_with("Moved a joint in row 6 to joist 15.")
  for (number, joists) in [(4, "1 to 4"), (14, "4 to 15"), (20, "15 to 19")] {
    tab.click("Show piece {number}")
    expect selected(tab) == "Row 6, joists {joists}"
  }

  tab.click("Undo")
  tab.click("Piece 14 is cut")
  tab.click("Stagger")
  expect has_toast(tab, "Neither joint can move, since #14 and #6 are already cut.")
  expect tab.count(css(".flag")) == 1
}

test "a change to the deck that would disturb a cut piece is refused" {
  tab = open_tab("/")
  tab.click("Piece 10 is cut")
  tab.click("More")
  saved = tab.stored(:local, "deck-project")

  (field, typed) = each(
    ("End overhang", "1"),
    ("Joist spacing", "12"),
    ("Board width", "3 1/2"),
    ("Deck length", "10"),
  )
  shown = tab.value(field)
  fill_in(tab, field, typed)
  expect has_toast(tab, "That would take up or resize #10, which is already cut.")
  expect tab.stored(:local, "deck-project") == saved and tab.value(field) == shown
}

test "other pieces can come up round a cut one" {
  tab = open_tab("/")
  tab.click("Piece 10 is cut")
  fill_in(tab, "Deck length", "20")
  expect numbers(tab) == "#1 #2 #4 #6 #8 #10 #12 #14 #17 #19"
  choose_from_job_menu(tab, "Remove every piece")
  expect numbers(tab) == "#10" and news(tab).starts_with("Only what's been cut stays")
  expect whole_boards(tab) == ["16' × 8", "14' × 5", "12' × 11", "10' × 6", "8' × 10"]
}

test "a finger can tick any cut on a phone, and the CSV and the printout show which" {
  tab = tab_on_phone()
  expect tab.bounding_boxes(css(".cut-table .tick")).all(box => min(box.width, box.height) >= 44.0)
  for number in [2, 3, 21, 21] { tab.tap("Piece {number} is cut") }
  expect not tab.overflows_horizontally(css("html, .cut-table"))

  tab.click("Download CSV")
  lines = tab.downloads()[0].text().lines().map(line => Text(line))
  expect lines[0].ends_with("No.,Board,Cut to,Row,Joists,Note,Cut")
  expect lines.filter(line => line.ends_with(",Yes")) == lines[2..4]

  tab.set_printing(true)
  expect tab.bounding_boxes(css(".cut-table input:checked")).size == 2
  expect tab.is_visible("Piece 2 is cut")
    and tab.is_checked("Piece 2 is cut")
    and tab.is_checked("Piece 3 is cut")
  expect tab.texts(css(`.piece:has([fill*="hatching"]) .cut-number`)) == ["✓ #2", "✓ #3"]
}

test "the first tick leaves the cut list and the focus where they were" {
  tab = open_tab("/")
  tab.click("Fill the rest")
  tab.focus("Piece 20 is cut")
  box = tab.bounding_box("Piece 20 is cut")
  tab.press("space")
  expect tab.is_checked("Piece 20 is cut") and tab.is_focused("Piece 20 is cut")
  expect tab.bounding_box("Piece 20 is cut") == box
}

test "two tabs tick off one job, and neither can remove what the other has cut" {
  (first, second) = (open_tab("/"), open_tab("/"))
  second.click("Piece: Row 1, joists 1 to 13")
  first.click("Piece 1 is cut")
  second.press("delete")
  expect has_toast(second, "#1 is already cut")
  second.click("Piece 2 is cut")
  expect progress(first) == "2 of 21" and progress(second) == "2 of 21"
}

// Each offcut that can be picked, with its marks.
fn marked_offcuts(tab: BrowserTab) -> List<Text> {
  marks = tab.texts(css(".shelf.offcut .marks"))
  List.filled_by(marks.size, at => "{marks[at]}: {offcuts(tab)[at]}")
}

fn take_up_piece(tab: BrowserTab, number: Int) {
  tab.click("Show piece {number}")
  tab.click("Take up")
}

test "a piece that's taken up stays apart from its board's offcut, and is used like any other" {
  tab = tab_with_new_job()
  fill_in(tab, "Deck length", `5' 4"`)
  add_boards(tab, 1, "16")
  for label in ["Use 16' board", `Use 10' 7 7/8" offcut`, "Piece 1 is cut", "Piece 2 is cut"] {
    tab.click(label)
  }

  take_up_piece(tab, 1)
  expect news(tab) == `Took up #1. Mark it A2. It's in the pile, at 5' 4".`
  expect marked_offcuts(tab) == [`A2: 5' 4"`, `A: 5' 3 3/4"`]
  expect sums(tab) == [`5' 4" + 1/4" saw + 5' 3 3/4" left + 5' 4" left as A2 = 16'`]
  expect figure(tab, "From the pile") == ["1 board", "0 not used"]
  expect figure(tab, "To buy") == ["0 boards", "$0.00"]
  expect figure(tab, "Offcuts and scraps") == [`10' 7 3/4"`, "From 1 board"]

  tab.click("Gap: Row 3, joists 1 to 5")
  expect tab.texts(css(".shelf.offcut .outcome"))[0] == "Fits with no cut"
  tab.click(`Use 5' 4" offcut`)
  expect cut_rows(tab)[1] == `#3 | A2 (5' 4") | 5' 4" (64") | 3 | 1 to 5 | Use its full length`

  tab.click("Undo")
  tab.click("Fill the rest")
  expect cut_rows(tab)[0].starts_with(`#2 | A (16') | 5' 4" (64") | 2 | 1 to 5 |`)
    and tab.is_checked("Piece 2 is cut")
  expect cut_rows(tab).count(row => row.contains("| A2 (")) == 1
}

test "a separate offcut can be cut and taken up in its turn, and all of it is kept" {
  set_time_limit(120s)

  tab = tab_with_new_job()
  add_boards(tab, 1, "14")
  for label in ["Use 14' board", "Piece 1 is cut", "More"] { tab.click(label) }
  take_up_piece(tab, 1)
  fill_in(tab, "Saw cut", "1/4")
  expect has_toast(tab, "The saw cut can't be changed now that sawing has started")
  expect tab.value("Saw cut") == `1/8"` and progress(tab) == "0 of 0"

  fill_in(tab, "Deck length", "8")
  tab.click(`Use 13' 4" offcut`)
  expect numbers(tab) == "#2" and not tab.is_checked("Piece 2 is cut")
  expect sums(tab) == [`8' from A2 + 1/4" saw + 7 7/8" left + 5' 3 7/8" left as A2 = 14'`]
  tab.click("Show piece 2")
  expect tab.is_visible("8' from offcut A2. Pick wood to swap it.")
  tab.click("Remove")
  expect news(tab).ends_with(`Offcut A2 has 13' 4" left in the pile.`)

  for label in [`Use 13' 4" offcut`, "Piece 3 is cut"] { tab.click(label) }
  take_up_piece(tab, 3)
  choose_from_job_menu(tab, "Save to a file")
  for way in ["as it is", "file", "previous"] {
    if way != "as it is" { choose_from_job_menu(tab, "Start a new job") }
    if way == "file" { open_file(tab, tab.downloads()[0].text()) }
    if way == "previous" {
      tab.reload()
      choose_from_job_menu(tab, "Bring back the previous job")
    }

    expect marked_offcuts(tab) == ["A3: 8'", `A2: 5' 3 7/8"`]
    expect sums(tab) == [`1/4" saw + 7 7/8" left + 5' 3 7/8" left as A2 + 8' left as A3 = 14'`]
  }

  tab.click("Use 8' offcut")
  expect numbers(tab) == "#4"
}

test "a piece that grows can take a separate offcut, and leaves its own board whole" {
  tab = tab_with_new_job()
  fill_in(tab, "Deck length", "16")
  add_boards(tab, 1, "16")
  add_boards(tab, 2, "8")
  for label in ["Use 16' board", "Piece 1 is cut"] { tab.click(label) }
  take_up_piece(tab, 1)
  for label in ["Use 8' board", "Use 8' board", "Show piece 2", "Move the right end right"] {
    tab.click(label)
  }

  expect news(tab)
    == "Moved a joint in row 1 to joist 8. The piece that grew now comes from offcut A2 (16')."
  expect cut_rows(tab) == [
    `#2 | A2 (16') | 9' 4" (112") | 1 | 1 to 8 | 6' 7 7/8" is left over`,
    `#3 | C (8') | 6' 8" (80") | 1 | 8 to 13 | 1' 3 7/8" is left over`,
  ]

  expect whole_boards(tab) == ["8' × 1"]
}

test "Fill the rest uses a separate offcut like a whole board, and goes on with the numbers" {
  tab = tab_with_new_job()
  fill_in(tab, "Deck length", "12")
  fill_in(tab, "Deck width", `1' 4 3/4"`)
  add_boards(tab, 3, "12")
  for label in ["Use 12' board", "Piece 1 is cut"] { tab.click(label) }
  take_up_piece(tab, 1)
  tab.click("Fill the rest")

  expect cut_rows(tab) == [
    `#2 | A2 (12') | 12' (144") | 1 | 1 to 10 | Use its full length`,
    `#3 | B (12') | 12' (144") | 2 | 1 to 10 | Use its full length`,
    `#4 | C (12') | 12' (144") | 3 | 1 to 10 | Use its full length`,
  ]

  expect figure(tab, "To buy") == ["0 boards", "$0.00"]
  expect figure(tab, "Pieces cut") == ["0 of 3", "Numbers are fixed"]
}

test "spoiled wood is written off, and is the only choice for a ripped piece" {
  set_time_limit(120s)

  tab = tab_with_new_job()
  fill_in(tab, "Deck length", "8")
  fill_in(tab, "Deck width", `1' 2"`)
  add_boards(tab, 3, "8")
  tab.click("Fill the rest")
  for number in 1..=3 { tab.click("Piece {number} is cut") }
  tab.click("Show piece 3")
  expect cut_rows(tab)[2].contains(`Rip to 2 3/4" wide.`)
  expect tab.is_disabled("Take up") and not tab.is_disabled("Spoiled")

  for label in ["Show piece 2", "Spoiled"] { tab.click(label) }
  expect sums(tab) == ["8', used whole", "8' spoiled = 8'", "8', used whole"]
  expect whole_boards(tab).is_empty() and offcuts(tab).is_empty()
  tab.click("Add or remove")
  expect tab.is_disabled("One fewer 8' board")
  tab.click("Close")

  tab.click("Fill the rest")
  expect cut_rows(tab)[2].starts_with("#4 | D (new 8')") and progress(tab) == "2 of 3"
  expect figure(tab, "From the pile") == ["3 boards", "0 not used"]
  expect figure(tab, "To buy") == ["1 board", "$11.50"]
  for _ in 0..2 { tab.click("Undo") }
  expect tab.is_visible("Cut piece: Row 2, joists 1 to 7") and tab.is_checked("Piece 2 is cut")
}

// This is what the page saved before pieces could be ticked.
const older_save = """
  \{"plan":\{"deck":\{"length":768,"width":2304,"spacing":256,"overhang":0,"board_width":88,"gap":2,
  "kerf":2,"min_joists":3,"stagger":2},"boards":[[0,\{"length":3072,"origin":"on_hand"}],
  [1,\{"length":1536,"origin":"to_buy"}]],"pieces":[\{"span":\{"row":0,"from":0,"to":3},"board":1},
  \{"span":\{"row":1,"from":0,"to":3},"board":0},\{"span":\{"row":2,"from":0,"to":3},"board":0}]},
  "offers":[\{"length":1536,"price":11.50,"is_sold":true}]}
  """

test "an older save or file opens with nothing cut, and the same numbers" {
  tab = open_tab("/")
  way = each("deck-project", "deck-previous-project", "file")
  if way == "file" {
    open_file(tab, older_save)
  } else {
    tab.store(:local, way, older_save)
    tab.reload()
  }

  if way == "deck-previous-project" { choose_from_job_menu(tab, "Bring back the previous job") }
  expect tab.texts(css(".piece")) == ["#1 A · 4'", "#2 A · 4'", "#3 B · 4'"]
  expect progress(tab) == "0 of 3" and tab.has_text(css("#stretch-0-0"), "#3")
}

const stays_on_hand = "counts as on hand and isn't on the shopping list."

test "a stray tick and untick says that its board is off the shopping list" {
  tab = tab_with_new_job()
  tab.click("Fill the rest")
  expect figure(tab, "To buy") == ["52 boards", "$897.00"] and tab.count(css(".flag")) == 0

  for _ in 0..2 { tab.click("Piece 1 is cut") }
  expect figure(tab, "To buy") == ["51 boards", "$874.00"]
  expect news(tab).contains("Board A {stays_on_hand}") and has_toast(tab, "Board A {stays_on_hand}")

  for _ in 0..2 { tab.click("Undo") }
  expect figure(tab, "To buy") == ["52 boards", "$897.00"]
}

// Board B gives #2, #3 and #4 in the example, and board A gives only #1.
test "an untick names its board just when nothing is left sawn from it" {
  set_time_limit(120s)

  tab = open_tab("/")
  mistake = each("", "Take up", "Spoiled")
  if mistake != "" {
    for label in ["Piece 4 is cut", "Show piece 4", mistake] { tab.click(label) }
  }

  // Each piece is unticked both alone and beside the others.
  var cut = Set<Int>()
  for number in [1, 2, 3, 3, 2, 1, 2, 3, 2, 3, 1, 3, 2, 1, 3, 2, 3, 1, 3, 2, 1, 2, 1, 1] {
    tab.click("Piece {number} is cut")
    was_cut = cut.has(number)
    if was_cut { _ = cut.swap_remove(number) } else { cut.add(number) }

    is_b_sawn = mistake != "" or cut.has(2) or cut.has(3)
    if was_cut and (number == 1 or not is_b_sawn) {
      expect news(tab).contains("Board {if number == 1 { "A" } else { "B" }} {stays_on_hand}")
    } else {
      expect not news(tab).contains(stays_on_hand)
    }
  }
}
