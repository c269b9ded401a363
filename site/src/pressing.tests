import json
import test_tabs { BrowserTab, css, open_tab, wait }
import ./helpers {
  cut_rows, has_toast, news, offcuts, open_prices, progress, selected, show_list, tab_on_phone,
  tab_with_new_job,
}
import ./rules/cuts { every_cut }
import ./rules/deck { Span }
import ./rules/example
import ./rules/lengths
import ./rules/plan { Plan }
import ./rules/project { Project }
import ./rules/resizing { Measurement, resized }
import ./rules/stretches
import ./words

with test_tabs

// The example, with a measurement typed and the cursor still in its field.
fn after_typing(field: Str, typed: Str, is_phone: Bool = false) -> BrowserTab {
  tab = if is_phone { tab_on_phone() } else { open_tab("/") }
  tab.type(field, typed)
  tab
}

test "a tick straight after a measurement marks the piece that was pressed" {
  set_time_limit(120s)

  (field, typed, number, lost) = each(("Deck length", `24' 1"`, 8, 6), ("Deck width", "3", 7, 5))
  is_phone = each(false, true)
  tab = after_typing(field, typed, is_phone)
  if is_phone { tab.tap("Piece 9 is cut") } else { tab.click("Piece 9 is cut") }

  expect tab.is_visible("Cut piece: Row 3, joists 5 to 15") and progress(tab) == "1 of {21 - lost}"
  expect cut_rows(tab).any(row => row.starts_with("#{number} | I (14') | 13' 4\""))
  expect tab.is_checked("Piece {number} is cut") and tab.count(css("tbody input:checked")) == 1
  expect news(tab).contains("{lost} pieces had to come up")
  expect news(tab).ends_with("#{number} is cut, which makes 1 of {21 - lost}.")
}

const six_came_up =
  "The deck has 26 rows on 19 joists. 6 pieces had to come up, which you can undo."

test "nothing is ticked if the measurement takes the piece up, or changes its size" {
  tab = after_typing("Deck length", `24' 1"`)
  tab.click("Piece {each(5, 3)} is cut")
  expect progress(tab) == "0 of 15" and tab.count(css("tbody input:checked")) == 0
  expect tab.value("Deck length") == `24' 1"` and news(tab) == six_came_up
}

test "a measurement and the tick that follows it are two steps to undo" {
  tab = after_typing("Deck length", `24' 1"`)
  tab.click("Piece 9 is cut")
  tab.click("Undo")
  expect tab.value("Deck length") == `24' 1"` and progress(tab) == "0 of 15"
  tab.click("Undo")
  expect tab.value("Deck length") == "24'" and progress(tab) == "0 of 21"
  expect tab.is_disabled("Undo")
}

test "Take up and Spoiled act on the cut piece that was selected, after the word of the others" {
  tab = open_tab("/")
  for label in ["Piece 9 is cut", "Show piece 9"] { tab.click(label) }
  tab.type("Deck length", `24' 1"`)
  (button, outcome) = each(
    ("Take up", `Took up #9. Mark it I2. It's in the pile, at 13' 4".`),
    ("Spoiled", `#9 is spoiled, so its 13' 4" is written off.`),
  )
  tab.click(button)
  expect news(tab) == "{six_came_up} {outcome}"
}

test "a cut's number selects its piece, though the measurement renumbers it" {
  tab = after_typing("Deck length", `24' 1"`)
  tab.click("Show piece 9")
  expect selected(tab) == "Row 3, joists 5 to 15"
  expect tab.value("Deck length") == `24' 1"` and news(tab) == six_came_up
}

test "a pick is laid in the gap that it was shown for, though the measurement opens an earlier one" {
  tab = after_typing("Deck length", `24' 1"`)
  expect selected(tab) == "Row 9, joists 15 to 19"
  tab.click("Use 16' board")
  expect tab.is_visible("Piece: Row 9, joists 15 to 19") and progress(tab) == "0 of 16"
  expect tab.is_visible("Gap: Row 1, joists 13 to 19")
  expect news(tab) == six_came_up + ` Laid 5' 5" in row 9. Board F has 10' 6 7/8" left in the pile.`
}

test "a gap that ends its row is the same gap on a deck of another length" {
  tab = tab_with_new_job()
  tab.click("Gap: Row 2, joists 1 to 19")
  tab.type("Deck length", "12")
  tab.click("Buy 16' board")
  expect news(tab) == `Laid 12' in row 2. Board A has 3' 11 7/8" left in the pile.`
}

test "an offcut is picked at its new length, but not if its board is whole again" {
  tab = after_typing("Deck length", `24' 1"`)
  tab.click(`Use 6' 7 3/4" offcut`)
  expect news(tab).ends_with(`Laid 5' 5" in row 9. Board E has 1' 1 5/8" left in the pile.`)

  // A new spacing takes up every piece, and leaves a bare row as it was.
  tab.click("Undo")
  tab.click("Gap: Row 10, joists 1 to 19")
  tab.type("Joist spacing", "12")
  tab.click(`Use 6' 6 3/4" offcut`)
  expect progress(tab) == "0 of 0" and news(tab).contains("15 pieces had to come up")
}

test "Stagger and the selected piece's ends only move joints that are still there" {
  (typed, is_there) = each((`23' 11"`, true), ("10", false))
  tab = open_tab("/")
  tab.click("Piece: Row 6, joists 4 to 13")
  tab.type("Deck length", typed)
  tab.click(each("Stagger", "Move the right end left"))
  expect tab.value("Deck length").starts_with(typed) and tab.count(css(".toasts [data-kind]")) == 0
  expect news(tab).contains("Moved a joint") == is_there
}

test "the end to start from is chosen for the gap that was shown" {
  tab = after_typing("Deck length", `24' 1"`)
  tab.click("From the right")
  expect selected(tab) == "Row 9, joists 15 to 19"
}

test "a board's length is corrected for the board that was pressed, if it's still in use" {
  tab = open_tab("/")
  show_list(tab, "Board by board")
  tab.type("Deck length", `24' 1"`)
  (board, title) = each(("I", "Correct board I"), ("C", ""))
  tab.click("Correct its length, board {board}")
  expect tab.texts(css("dialog h2")).join("") == title and news(tab) == six_came_up
}

test "any press leaves the word of pieces that came up, and the next one doesn't repeat it" {
  tab = after_typing("Deck length", `24' 1"`)
  if each(true, false) {
    tab.click("Fill the rest")
    expect news(tab).starts_with("{six_came_up} Laid ")
  } else {
    tab.click("More")
  }

  wait(1s)
  tab.click("Piece 1 is cut")
  expect news(tab).starts_with("#1 is cut")
}

test "a measurement waits while a piece is pressed, and takes effect if the press is dragged off" {
  tab = open_tab("/")
  tab.resize(1280, 2400)
  tab.type("Deck length", `24' 1"`)
  tab.hover("Piece 9 is cut")
  tab.pointer_down()
  wait(1s)
  expect progress(tab) == "0 of 21" and tab.value("Deck length") == `24' 1"`

  tab.point_at(css("h1"), 5.0, 5.0)
  tab.pointer_up()
  wait(100ms)
  expect progress(tab) == "0 of 15" and news(tab) == six_came_up
}

test "the second half of a double click doesn't tick the piece that has moved under it" {
  tab = open_tab("/")
  tab.resize(1280, 2400)
  tab.type("Deck length", `24' 1"`)
  tab.double_click("Piece 9 is cut")
  expect tab.is_visible("Cut piece: Row 3, joists 5 to 15") and progress(tab) == "1 of 15"
}

test "a measurement that's refused leaves the press to act on the deck as it was" {
  tab = after_typing("Deck length", "61")
  tab.click("Piece 9 is cut")
  expect has_toast(tab, "Deck length has to be") and tab.value("Deck length") == "24'"
  expect news(tab) == "#9 is cut, which makes 1 of 21."
}

test "a measurement that's typed and left counts for the next pick" {
  tab = open_tab("/")
  tab.click("More")
  tab.type("Saw cut", "1/2")
  tab.click("Use 16' board")
  expect news(tab) == `Laid 5' 4" in row 9. Board F has 10' 7 1/2" left in the pile.`
}

test "a measurement that's typed and left doesn't send the next pick to another row" {
  tab = open_tab("/")
  tab.click("More")
  tab.click("Gap: Row 20, joists 1 to 19")
  tab.type("Saw cut", "1/4")
  tab.click("Use 12' board")
  expect news(tab) == "Laid 12' in row 20. Board U is used up."
}

// With no saw cut, a scrap becomes an offcut, which pushes the store down the panel.
test "a click isn't lost when the measurement that it leaves moves its button" {
  tab = open_tab("/")
  tab.click("Stagger")
  tab.click("More")
  tab.type("Saw cut", "0")
  open_prices(tab)
  expect tab.is_visible("Price for 8'") and offcuts(tab).has(`2' 8"`)
}

test "whichever button a typed measurement moves, the click reaches it" {
  set_time_limit(120s)

  (width, is_finger) = each((1280, false), (390, false), (390, true))
  tab = open_tab("/")
  tab.resize(width, 2400)
  tab.click("Gap: Row 10, joists 1 to 19")

  // This takes up every piece, which changes the pile, the flags, the figures and the news.
  tab.type("Joist spacing", "12")
  (button, outcome) = each(
    ("Use 8' board", "Piece: Row 10, joists 1 to 9"),
    ("Add or remove", "Board length"),
    ("Lengths and prices", "Price for 8'"),
    (css("[role=tab]", text: "Shopping list"), "Copy the list"),
  )
  if is_finger { tab.tap(button) } else { tab.click(button) }
  expect tab.is_visible(outcome) and tab.value("Joist spacing") == `12"`
}

test "a tick lands even if a typed measurement moves the cut list" {
  tab = open_tab("/")
  tab.resize(1280, 2400)
  tab.type("Deck width", "3")
  if each(false, true) { tab.tap("Piece 1 is cut") } else { tab.click("Piece 1 is cut") }
  expect tab.is_checked("Piece 1 is cut") and tab.value("Deck width") == "3'"
}

test "a press that's dragged off a tick doesn't tick it" {
  tab = open_tab("/")
  tab.resize(1280, 2400)
  tab.drag("Piece 1 is cut", "Piece 3 is cut")
  expect not tab.is_checked("Piece 1 is cut") and tab.is_disabled("Undo")
}

// The last three are pressed in the panel, once their piece or gap has been selected.
type Press = tick | number | on_drawing | remove | tick_selected | pick

fn saved_plan(tab: BrowserTab) -> Plan {
  json.decode<Project>(tab.stored(:local, "deck-project") else "").plan
}

// Where there's a piece in just one of the plans, or one with other wood or another tick.
fn differences(plan: Plan, other: Plan) -> List<Span> {
  [first, second] = [plan, other].map(it => {
    it.pieces.map(piece => (piece.span, piece.wood(), piece.is_ticked))
  }) else panic("there are two plans")

  (first + second).filter(it => first.has(it) != second.has(it)).map(it => it.0)
}

// Makes a press for the piece or gap at `seen` in the example, straight after typing a measurement.
fn expect_press_to_keep_its_aim(
  tab: BrowserTab,
  measurement: Measurement,
  typed: Str,
  press: Press,
  seen: Span,
  is_finger: Bool,
) {
  (before, after) = (example.project().plan, example_with(measurement, typed))
  tab.store(:local, "deck-project", none, is_heard: false)
  tab.reload()

  number = every_cut(before).first_where(cut => cut.span == seen)?.number else 0
  on_drawing = "{if number == 0 { "Gap" } else { "Piece" }}: {words.place(seen)}"
  if press is :remove | :tick_selected | :pick and selected(tab) != words.place(seen) {
    tab.click(on_drawing)
  }

  tab.click("More")
  tab.type(measurement.label, typed)
  control = match press {
    :tick => "Piece {number} is cut"
    :number => "Show piece {number}"
    :on_drawing => on_drawing
    :remove => "Remove"
    :tick_selected => "#{number} is cut"
    :pick => "Buy 20' board"
  }

  if is_finger { tab.tap(control) } else { tab.click(control) }

  lost = before.pieces.size - after.pieces.size
  expect saved_plan(tab).deck == after.deck
  expect lost == 0 or news(tab).contains(". {lost.with_noun("piece", "pieces")} had to come up")

  is_there = stays(before, after, seen)
  changed = differences(after, saved_plan(tab))
  if press is :number | :on_drawing {
    expected = if is_there { some(seen) } else { stretches.gaps(after).first() }
    expect changed.is_empty()
    expect selected(tab) == (expected.map(span => words.place(span)) else "The deck is covered")
  } else {
    is_same_size = before.deck.size_of(seen) == after.deck.size_of(seen)
    expect changed.all(span => span.overlaps(seen))
    expect changed.is_empty() != (is_there and (is_same_size or press is :remove | :pick))
  }
}

fn example_with(measurement: Measurement, typed: Str) -> Plan {
  plan = example.project().plan
  length = lengths.parse(typed, measurement.unit) else panic("it's a length")
  resized(plan, measurement.set(plan.deck, length) else panic("it's in range"))
}

fn stays(before: Plan, after: Plan, span: Span) -> Bool {
  stretches.all(before).any(it => it.span == span and stretches.all(after).has(it))
}

test "straight after any measurement, a press acts on what was pressed, or on nothing if that's gone" {
  set_time_limit(120s)

  (measurement, typed, is_finger) = each(
    (Measurement.length, `24' 1"`, true),
    (Measurement.width, "3", false),
    (Measurement.spacing, "12", false),
    (Measurement.board_width, "3 1/2", true),
    (Measurement.overhang, "1", false),
    (Measurement.kerf, "1/4", true),
  )

  tab = open_tab("/")
  tab.resize(1280, 2400)
  (before, after) = (example.project().plan, example_with(measurement, typed))
  pieces = every_cut(before).map(cut => cut.span)
  staying = pieces.filter(span => stays(before, after, span))
  going = pieces.filter(span => not staying.has(span))

  // Each kind of press gets another piece that stays, and another that goes.
  for at, press in Press.all {
    for spans in [staying, going] {
      if spans.is_empty() { continue }
      seen = spans[(5 * at + 3) % spans.size]
      expect_press_to_keep_its_aim(tab, measurement, typed, press, seen, is_finger)
    }
  }

  for press in [Press.on_drawing, :pick] {
    first_gap = stretches.gaps(before)[0]
    expect_press_to_keep_its_aim(tab, measurement, typed, press, first_gap, is_finger)
  }
}
