import test_tabs { BrowserTab, open_blank_tab, wait }
import /site/src/helpers { fill_in, has_toast, open_prices }
import /site/src/rules/store { Usd }
import /site/src/words { dollars }

with test_tabs

const advice = "Give a price from 0.01 to 1,000 dollars."

fn tab_at_prices(language: Str = "en-US") -> BrowserTab {
  tab = open_blank_tab()
  tab.set_language(language)
  tab.visit("/")
  open_prices(tab)
  tab
}

test "a price may have a dollar sign" {
  tab = tab_at_prices()
  fill_in(tab, "Price for 8'", "$12.50")
  expect tab.value("Price for 8'") == "12.50" and not tab.is_visible(advice)
}

test "a price that's unreadable or out of range gets advice, and changes nothing" {
  tab = tab_at_prices()
  fill_in(tab, "Price for 8'", each("0", "1000.01", "free", ""))
  expect has_toast(tab, advice)
  expect tab.value("Price for 8'") == "11.50"
  tab.click("Close")
  expect tab.is_disabled("Undo")
}

test "an amount on either side of a limit, however it's written, is taken or else explained" {
  set_time_limit(120s)

  tab = tab_at_prices()
  cents = each(-1, 0, 1, 100_000, 100_001)
  plain = Usd.units(cents).text()
  shown = if cents < 0 { "-{dollars(Usd.units(-cents))}" } else { dollars(Usd.units(cents)) }
  for typed in [plain, shown, shown.replace("$", ""), " $ {plain} "] {
    fill_in(tab, "Price for 8'", "7")
    fill_in(tab, "Price for 8'", typed)
    is_in_range = 1 <= cents <= 100_000
    expect tab.value("Price for 8'") == if is_in_range { plain } else { "7.00" }
    expect tab.is_visible(advice) == not is_in_range
    if not is_in_range { wait(10s) }
  }
}

test "a price may have the decimal mark of the reader's language" {
  (language, price) = each(("de", "12.50"), ("en-US", "11.50"))
  tab = tab_at_prices(language)
  fill_in(tab, "Price for 8'", "12,50")
  expect tab.value("Price for 8'") == price
}
