// What the page tests share: ways to open the page, to work it, and to read it back.
import test_tabs { BrowserTab, css, open_blank_tab, open_tab }

// Opening the page

pub fn tab_with_new_job() -> BrowserTab {
  tab = open_tab("/")
  choose_from_job_menu(tab, "Start a new job")
  tab
}

// The example, on a narrow screen that's worked with a finger.
pub fn tab_on_phone() -> BrowserTab {
  tab = open_blank_tab()
  tab.add_touch_screen()
  tab.resize(390, 800)
  tab.visit("/")
  tab
}

// Working it

pub fn fill_in(tab: BrowserTab, field: Str, text: Str) {
  tab.type(field, text)
  tab.press("enter")
}

pub fn choose_from_job_menu(tab: BrowserTab, item: Str) {
  tab.click("Job")
  tab.click(item)
}

pub fn open_file(tab: BrowserTab, contents: Str) {
  tab.add_file("deck.json", "application/json", contents.bytes)
  choose_from_job_menu(tab, "Open a file")
  tab.drop_files(css(".drop-zone"), ["deck.json"])
}

pub fn add_boards(tab: BrowserTab, count: Int, length: Str) {
  tab.click("Add or remove")
  tab.type("Board length", length)
  fill_in(tab, "How many", "{count}")
  tab.click("Close")
}

pub fn open_prices(tab: BrowserTab) { tab.click("Lengths and prices") }

pub fn set_price(tab: BrowserTab, feet: Int, typed: Str) {
  open_prices(tab)
  fill_in(tab, "Price for {feet}'", typed)
  tab.click("Close")
}

// With no lengths given, nothing is left for sale.
pub fn stop_selling(tab: BrowserTab, lengths: List<Int> = [8, 10, 12, 14, 16, 20]) {
  open_prices(tab)
  for feet in lengths { tab.click("{feet}' boards") }
  tab.click("Close")
}

pub fn show_list(tab: BrowserTab, title: Str) { tab.click(css("[role=tab]", text: title)) }

// Reading it back

pub fn news(tab: BrowserTab) -> Text { tab.texts(css(".news")).join("") }

pub fn has_toast(tab: BrowserTab, text: Str) -> Bool { tab.has_text(css(".toasts"), text) }

pub fn selected(tab: BrowserTab) -> Text { tab.texts(css(".selected-stretch h2")).join("") }

pub fn whole_boards(tab: BrowserTab) -> List<Text> { tab.texts(css(".shelf.whole .size")) }

pub fn offcuts(tab: BrowserTab) -> List<Text> { tab.texts(css(".shelf.offcut .size")) }

// The two lines under one of the figures' headings, such as "To buy".
pub fn figure(tab: BrowserTab, heading: Str) -> List<Text> {
  at = tab.texts(css(".figures dt")).find(heading) else panic("no figure has that heading")
  tab.texts(css(".figures > :nth-child({at + 1}) dd"))
}

pub fn progress(tab: BrowserTab) -> Text { tab.texts(css(".progress")).join("") }

// Every cell but the tick.
pub fn cut_rows(tab: BrowserTab) -> List<Text> {
  tab.texts(css(".cut-table tbody td:not(.tick-cell, :only-child)"))
    .chunks(6)
    .map(row => row.join(" | "))
}

pub fn notes(tab: BrowserTab) -> List<Text> { tab.texts(css(".note-cell")) }

// The cut list's numbers, in its order.
pub fn numbers(tab: BrowserTab) -> Text { tab.texts(css(".cut-table tbody button")).join(" ") }

pub fn counting(from: Int, to: Int) -> Text {
  List.filled_by(to - from + 1, at => "#{from + at}").join(" ")
}

// Reads Board by board, and goes back to the list that was open.
pub fn sums(tab: BrowserTab) -> List<Text> {
  open_list = tab.texts(css("[role=tab][aria-selected=true]")).join("")
  show_list(tab, "Board by board")
  found = tab.texts(css(".sum"))
  show_list(tab, open_list)
  found
}

// Strokes and rounding move an edge by up to a pixel or so.
pub fn is_near(pixels: F64, wanted: F64) -> Bool { (pixels - wanted).abs() < 1.5 }
