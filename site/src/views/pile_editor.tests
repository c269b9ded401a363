import test_tabs { css, open_tab, role }
import /site/src/helpers { add_boards, news, whole_boards }

with test_tabs

test "boards are added to the pile, and a second Enter doesn't add them again" {
  tab = open_tab("/")
  tab.click("Buy 8' board")
  tab.click("Add or remove")
  expect tab.is_visible("41 boards, 482' in all")
  tab.type("Board length", "9' 6")
  tab.type("How many", "3")
  tab.press("enter")
  tab.press("enter")
  expect tab.is_visible(`44 boards, 510' 6" in all`)
  tab.click(`One more 9' 6" board`)
  tab.click("Close")
  expect whole_boards(tab)[3..] == ["10' × 5", `9' 6" × 4`, "8' × 6"]
}

test "only a board that isn't in use can be taken away" {
  tab = open_tab("/")
  tab.click("Add or remove")
  for _ in 0..3 { tab.click("One fewer 16' board") }
  expect tab.is_disabled("One fewer 16' board")
  expect tab.is_visible("38 boards, 434' in all")
  expect tab.texts(css("dialog li small, .count"))[..4] == ["5 in use", "5", "1 in use", "5"]
}

test "a bad entry is explained, and adds nothing" {
  tab = open_tab("/")
  tab.click("Add or remove")
  (length, count, reason) = each(
    ("96", "1", "A board has to be from 1' to 24' long."),
    ("8", "1.5", "Say how many boards"),
    ("8", "960", "The pile holds 1000 boards at most."),
  )
  tab.type("Board length", length)
  tab.type("How many", count)
  tab.click("Add")
  expect tab.has_text(role(:dialog), reason) and tab.is_visible("41 boards, 482' in all")
}

test "a half filled form is forgotten" {
  tab = open_tab("/")
  tab.click("Add or remove")
  tab.type("Board length", "9")
  tab.press("escape")
  expect tab.is_disabled("Undo")
  tab.click("Add or remove")
  expect tab.value("Board length") == ""
}

test "a board that's added takes the letter of one that was taken out" {
  tab = open_tab("/")
  for label in ["Add or remove", "One fewer 16' board", "Close"] { tab.click(label) }
  expect news(tab) == "Took 1 × 16' out of the pile."

  add_boards(tab, 1, "9")
  tab.click("Use 9' board")
  expect news(tab) == `Laid 5' 4" in row 9. Board H has 3' 7 7/8" left in the pile.`
}
