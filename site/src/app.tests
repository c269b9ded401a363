import test_tabs { css, open_tab }

with test_tabs

test "a first visit shows a deck that's partly laid" {
  tab = open_tab("/")
  expect tab.count(css(".joist")) == 19
  expect tab.count(css(".piece")) == 21
  expect tab.count(css(".flag")) == 1
  expect tab.texts(css(".piece"))[..2] == ["#1 A · 16'", `#2 B · 5' 4"`]
}
