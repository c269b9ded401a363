import test_tabs { BrowserTab, open_tab }
import /site/src/helpers { fill_in, has_toast }

with test_tabs

const advice = "Give a price from 0.01 to 1,000 dollars."

fn tab_at_prices() -> BrowserTab {
  tab = open_tab("/")
  tab.click("Lengths and prices")
  tab
}

test "a price may have a dollar sign" {
  tab = tab_at_prices()
  fill_in(tab, "Price for 8'", "$12.50")
  expect tab.value("Price for 8'") == "12.50" and not tab.is_visible(advice)
}

test "a price that's unreadable or out of range gets advice, and changes nothing" {
  tab = tab_at_prices()
  fill_in(tab, "Price for 8'", each("0", "1000.01", "free", ""))
  expect has_toast(tab, advice)
  expect tab.value("Price for 8'") == "11.50"
  tab.click("Close")
  expect tab.is_disabled("Undo")
}
