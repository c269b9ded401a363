import test_tabs { css, open_tab }
import /site/src/helpers { fill_in }

with test_tabs

test "a sliver of a last row gets a warning, whose advice works" {
  tab = open_tab("/")
  fill_in(tab, "Deck width", "16")
  expect tab.has_text(
    css(".sliver"),
    `only 3/4" wide. A deck that's 15' 11 1/8" or 16' 4 3/4" wide`,
  )
  fill_in(tab, "Deck width", each(`15' 11 1/8"`, `16' 4 3/4"`))
  expect tab.count(css(".sliver")) == 0 and not tab.has_text(css(".caption"), "ripped")
}
