import test_tabs { css, open_tab, role }
import ./helpers { news, offcuts }

with test_tabs

test "the plan is still there after a reload" {
  tab = open_tab("/")
  tab.click("Use 16' board")
  tab.reload()
  expect offcuts(tab) == [`10' 7 7/8"`, `6' 7 3/4"`]
}

test "undo takes back a piece and its offcut, and redo brings back both" {
  tab = open_tab("/")
  expect tab.is_disabled("Undo")
  tab.click("Use 16' board")
  tab.click("Undo")
  expect offcuts(tab) == [`6' 7 3/4"`] and tab.count(css(".piece")) == 21
  tab.click("Redo")
  expect offcuts(tab) == [`10' 7 7/8"`, `6' 7 3/4"`] and tab.count(css(".piece")) == 22
  expect tab.is_disabled("Redo")
}

test "two tabs work on one pile, and neither can undo the other's work" {
  (first, second) = (open_tab("/"), open_tab("/"))
  first.click("Use 16' board")
  second.click(`Use 10' 7 7/8" offcut`)
  expect offcuts(first) == [`6' 7 3/4"`] and first.count(css(".piece")) == 23
  expect first.is_disabled("Undo")
  expect news(first) == "This plan was changed in another tab."
}

test "a damaged save is reported" {
  tab = open_tab("/")
  tab.store(:local, "deck-project", `{"plan":`)
  tab.reload()
  expect tab.has_text(role(:alert), "can't be read")
}
