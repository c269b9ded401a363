import test_tabs { BrowserTab, css, open_tab, role }
import /site/src/helpers {
  choose_from_job_menu, counting, cut_rows, figure, fill_in, has_toast, news, notes, numbers,
  offcuts, show_list, sums, tab_on_phone, whole_boards,
}

with test_tabs

fn ask_to_correct(tab: BrowserTab, board: Str) {
  show_list(tab, "Board by board")
  tab.click("Correct its length, board {board}")
}

fn correct(tab: BrowserTab, board: Str, typed: Str) {
  ask_to_correct(tab, board)
  fill_in(tab, "True length", typed)
  show_list(tab, "Cut list")
}

fn problem(tab: BrowserTab) -> Text { tab.texts(css("dialog [role=alert]")).join("") }

test "a corrected length shows wherever the old one did, and is saved" {
  tab = open_tab("/")
  correct(tab, "B", "15")
  expect news(tab) == "Board B is now 15'."
  for _ in 0..2 {
    expect numbers(tab) == counting(1, 21) and cut_rows(tab)[1].starts_with("#2 | B (15') |")
    expect sums(tab)[1] == `5' 4" + 5' 4" + 4' + 3/8" saw + 3 5/8" left = 15'`
    tab.click("Add or remove")
    expect tab.texts(css("dialog li strong, .count"))[..4] == ["16'", "7", "15'", "1"]
    tab.reload()
  }
}

test "a piece is removed only once its wood is gone, and one Undo brings it back" {
  tab = open_tab("/")
  correct(tab, "B", `14' 8 1/4"`)
  exact = `5' 4" + 5' 4" + 4' + 1/4" saw = 14' 8 1/4"`
  expect sums(tab)[1] == exact and numbers(tab) == counting(1, 21)

  correct(tab, "B", `14' 8 3/16"`)
  expect news(tab) == `Board B is now 14' 8 3/16". #4 was removed, for lack of wood.`
  expect has_toast(tab, news(tab)) and tab.is_visible("Gap: Row 6, joists 1 to 4")
  expect offcuts(tab) == [`6' 7 3/4"`, `3' 11 15/16"`] and numbers(tab) == counting(1, 20)

  tab.click("Undo")
  expect sums(tab)[1] == exact and cut_rows(tab)[3].starts_with(`#4 | B (14' 8 1/4") | 4' (48")`)
}

test "a later piece stays if it fits, and a longer board brings none back" {
  tab = open_tab("/")
  tab.click("Piece 1 is cut")
  correct(tab, "B", "10")
  expect news(tab) == "Board B is now 10'. #3 was removed, for lack of wood."
  expect numbers(tab) == "#1 #2 {counting(4, 21)}" and notes(tab)[2] == `7 3/4" is left over`

  correct(tab, "B", "16")
  tab.click("Gap: Row 3, joists 15 to 19")
  expect offcuts(tab) == [`6' 7 3/4" × 2`] and tab.texts(css(".shelf.offcut .marks")) == ["B, E"]
  tab.click(`Use 6' 7 3/4" offcut`)
  expect cut_rows(tab)[3].starts_with(`#22 | B (16') | 5' 4" (64") | 3 | 15 to 19`)
}

test "a board that was used whole gains a leftover, or goes back to the pile" {
  tab = open_tab("/")
  correct(tab, "A", `16' 1"`)
  expect sums(tab)[0] == `16' + 1/8" saw + 7/8" left = 16' 1"`
  expect notes(tab)[0] == `7/8" is left over`

  correct(tab, "A", `15' 11"`)
  expect news(tab) == `Board A is now 15' 11". #1 was removed, for lack of wood.`
  expect whole_boards(tab)[..2] == ["16' × 3", `15' 11" × 1`]
  expect figure(tab, "To buy") == ["0 boards", "$0.00"]
}

test "a bad entry is refused with its reason, and neither it nor the same length is a change" {
  tab = open_tab("/")
  saved = tab.stored(:local, "deck-project")
  ask_to_correct(tab, "B")
  expect tab.value("True length") == "16'" and tab.is_focused("True length")
  for (typed, reason) in [
    (`11"`, "A board has to be from 1' to 24' long."),
    ("abc", "Couldn't read “abc”."),
    (`24' 1"`, "A board has to be from 1' to 24' long."),
    ("", "Type a length such as"),
  ] {
    fill_in(tab, "True length", typed)
    expect problem(tab).starts_with(reason)
  }

  fill_in(tab, "True length", "16")
  expect not tab.is_visible(role(:dialog)) and tab.is_focused("Correct its length, board B")
  expect tab.is_disabled("Undo") and tab.stored(:local, "deck-project") == saved

  correct(tab, "B", "24")
  expect news(tab) == "Board B is now 24'."
  correct(tab, "B", "1")
  expect news(tab) == "Board B is now 1'. #2, #3 and #4 were removed, for lack of wood."
  expect numbers(tab) == counting(1, 18)
}

test "an entry that's canceled is forgotten" {
  tab = open_tab("/")
  ask_to_correct(tab, "B")
  tab.type("True length", "9")
  if each(true, false) { tab.click("Cancel") } else { tab.press("escape") }
  expect tab.is_disabled("Undo")
  ask_to_correct(tab, "B")
  expect tab.value("True length") == "16'"
}

test "a board can be corrected once it's bought, with a finger, and the button isn't printed" {
  tab = tab_on_phone()
  choose_from_job_menu(tab, "Start a new job")
  tab.tap("Buy 16' board")
  show_list(tab, "Board by board")
  button = "Correct its length, board A"
  expect tab.count(css(".sum")) == 1 and not tab.is_visible(button)

  for label in ["Shopping list", "I bought these", "Board by board"] { tab.tap(label) }
  expect tab.bounding_box(button).height >= 44.0
  tab.tap(button)
  box = tab.bounding_box(role(:dialog))
  expect box.x >= 0.0 and box.x + box.width <= 390.0
  expect not tab.overflows_horizontally(css("html, dialog"))
  tab.type("True length", `16' 2"`)
  tab.tap("Correct")
  expect tab.texts(css(".sum")) == [`16' + 1/8" saw + 1 7/8" left = 16' 2"`]
  expect figure(tab, "To buy") == ["0 boards", "$0.00"]
  expect not tab.overflows_horizontally(css("html"))

  tab.set_printing(true)
  expect tab.is_visible(css(".sum")) and not tab.is_visible(button)
}

test "a cut piece stays, and a length that's too short for what's been sawn is refused" {
  tab = open_tab("/")
  for number in [3, 4] { tab.click("Piece {number} is cut") }
  ask_to_correct(tab, "B")
  fill_in(tab, "True length", "9' 4")
  reason = `It can't be shorter than the 9' 4 1/8" that's already been sawn from it.`
  expect problem(tab) == "{reason} That includes #3 and #4."

  fill_in(tab, "True length", "10")
  expect news(tab) == "Board B is now 10'. #2 was removed, for lack of wood."
  for label in ["Cut list", "Show piece 3", "Take up", "Show piece 4", "Spoiled"] {
    tab.click(label)
  }

  ask_to_correct(tab, "B")
  fill_in(tab, "True length", "9' 4")
  expect problem(tab) == reason
  fill_in(tab, "True length", "12")
  expect sums(tab)[1] == `4' spoiled + 1/4" saw + 2' 7 3/4" left + 5' 4" left as B2 = 12'`
}

test "a correction goes by what another tab has done since it was asked for" {
  (first, second) = (open_tab("/"), open_tab("/"))
  ask_to_correct(first, "B")
  second.click("Piece 3 is cut")
  fill_in(first, "True length", "10")
  expect news(first) == "Board B is now 10'. #2 was removed, for lack of wood."
  expect numbers(second) == "#1 {counting(3, 21)}"

  ask_to_correct(first, "B")
  choose_from_job_menu(second, "Start a new job")
  expect not first.is_visible(role(:dialog))
}
