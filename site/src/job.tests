import test_tabs { css, open_tab, role }
import ./helpers { add_boards, news, offcuts, tab_with_new_job, whole_boards }

with test_tabs

test "the plan is still there after a reload" {
  tab = open_tab("/")
  tab.click("Use 16' board")
  tab.reload()
  expect offcuts(tab) == [`10' 7 7/8"`, `6' 7 3/4"`]
}

test "undo takes back a piece and its offcut, and redo brings back both" {
  tab = open_tab("/")
  expect tab.is_disabled("Undo")
  tab.click("Use 16' board")
  tab.click("Undo")
  expect offcuts(tab) == [`6' 7 3/4"`] and tab.count(css(".piece")) == 21
  tab.click("Redo")
  expect offcuts(tab) == [`10' 7 7/8"`, `6' 7 3/4"`] and tab.count(css(".piece")) == 22
  expect tab.is_disabled("Redo")
}

test "the last 200 changes can be undone, and no more" {
  set_time_limit(120s)

  tab = tab_with_new_job()
  add_boards(tab, 1, "8")
  tab.click("Add or remove")
  for _ in 0..201 { tab.click("One more 8' board") }
  tab.click("Close")
  expect whole_boards(tab) == ["8' × 202"]

  for _ in 0..200 { tab.click("Undo") }
  expect whole_boards(tab) == ["8' × 2"] and tab.is_disabled("Undo")
}

test "two tabs work on one pile, and neither can undo the other's work" {
  (first, second) = (open_tab("/"), open_tab("/"))
  first.click("Use 16' board")
  second.click(`Use 10' 7 7/8" offcut`)
  expect offcuts(first) == [`6' 7 3/4"`] and first.count(css(".piece")) == 23
  expect first.is_disabled("Undo")
  expect news(first) == "This plan was changed in another tab."
}

test "a damaged save is reported" {
  tab = open_tab("/")
  tab.store(:local, "deck-project", `{"plan":`)
  tab.reload()
  expect tab.has_text(role(:alert), "can't be read")
}
