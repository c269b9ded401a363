import test_tabs { css, open_tab, role }
import ./helpers { fill_in, selected }

with test_tabs

test "the arrows move over the drawing, and stop at its edge" {
  tab = open_tab("/")
  tab.focus("Gap: Row 9, joists 15 to 19")
  tab.press("right")
  expect selected(tab) == "Row 9, joists 15 to 19"
  tab.press("left")
  tab.press("up")
  expect selected(tab) == "Row 8, joists 8 to 17" and tab.is_focused("Piece: Row 8, joists 8 to 17")
  tab.press("enter")
  expect tab.is_focused(css("#picker"))
}

test "Delete removes one piece however often it's pressed, and can be undone by key" {
  tab = open_tab("/")
  tab.click("Piece: Row 8, joists 8 to 17")
  for _ in 0..2 { tab.press("delete") }
  expect tab.count(css(".piece")) == 20 and tab.is_focused("Gap: Row 8, joists 8 to 17")
  tab.press("ctrl+z")
  expect tab.count(css(".piece")) == 21
  tab.press("ctrl+shift+z")
  expect tab.count(css(".piece")) == 20
}

test "a field keeps its own keys" {
  tab = open_tab("/")
  tab.click("Use 8' board")
  tab.click("Piece: Row 8, joists 8 to 17")
  for key in ["delete", "ctrl+z"] { tab.press_in("Deck width", key) }
  expect tab.count(css(".piece")) == 22
}

test "the help lists the keys" {
  tab = open_tab("/")
  tab.click("Help")
  expect tab.has_text(role(:dialog), "Remove the selected piece")
  expect tab.has_text(role(:dialog), "Tick each piece as you cut it")
}

test "a piece can be selected from the keyboard once the deck is covered" {
  tab = open_tab("/")
  tab.click("Fill the rest")
  tab.focus("Piece: Row 1, joists 1 to 13")
  expect selected(tab) == "Row 1, joists 1 to 13"
  tab.press("down")
  expect selected(tab) == "Row 2, joists 1 to 10"
}

const tab_stop = css(`.stretch[tabindex="0"]`)

type Route = partly_laid | filled | reloaded | redone_on_the_drawing

test "however the job got here, the arrows go from the drawing's tab stop to every row" {
  set_time_limit(120s)

  tab = open_tab("/")
  fill_in(tab, "Deck width", `15"`)
  fill_in(tab, "Deck length", "26")
  route = each(Route.all)
  if route != :partly_laid { tab.click("Fill the rest") }
  if route == :reloaded { tab.reload() }
  if route == :redone_on_the_drawing { tab.click("Undo") }

  tab.focus(if route == :redone_on_the_drawing { css("#stretch-0-0") } else { tab_stop })
  if route == :redone_on_the_drawing { tab.press("ctrl+shift+z") }

  tab.press("up")
  for row in 1..=3 {
    expect selected(tab).starts_with("Row {row},") and tab.is_focused(tab_stop)
    tab.press("down")
  }
}
