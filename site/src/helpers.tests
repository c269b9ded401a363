import test_tabs { BrowserTab, css, open_tab }

pub fn news(tab: BrowserTab) -> Text { tab.texts(css(".news")).join("") }

pub fn selected(tab: BrowserTab) -> Text { tab.texts(css(".selected-stretch h2")).join("") }

pub fn whole_boards(tab: BrowserTab) -> List<Text> { tab.texts(css(".shelf.whole .size")) }

pub fn offcuts(tab: BrowserTab) -> List<Text> { tab.texts(css(".shelf.offcut .size")) }

pub fn fill_in(tab: BrowserTab, field: Str, text: Str) {
  tab.type(field, text)
  tab.press("enter")
}

pub fn has_toast(tab: BrowserTab, text: Str) -> Bool { tab.has_text(css(".toasts"), text) }

pub fn figures(tab: BrowserTab) -> List<Text> { tab.texts(css(".figures dd")) }

pub fn choose_from_job_menu(tab: BrowserTab, item: Str) {
  tab.click("Job")
  tab.click(item)
}

pub fn open_file(tab: BrowserTab, contents: Str) {
  tab.add_file("deck.json", "application/json", contents.bytes)
  choose_from_job_menu(tab, "Open a file")
  tab.drop_files(css(".drop-zone"), ["deck.json"])
}

pub fn tab_with_new_job() -> BrowserTab {
  tab = open_tab("/")
  choose_from_job_menu(tab, "Start a new job")
  tab
}

pub fn add_boards(tab: BrowserTab, count: Int, length: Str) {
  tab.click("Add or remove")
  tab.type("Board length", length)
  fill_in(tab, "How many", "{count}")
  tab.click("Close")
}

pub fn show_list(tab: BrowserTab, title: Str) { tab.click(css("[role=tab]", text: title)) }

// Every cell but the tick.
pub fn cut_rows(tab: BrowserTab) -> List<Text> {
  tab.texts(css(".cut-table tbody td:not(:first-child)")).chunks(6).map(row => row.join(" | "))
}

pub fn notes(tab: BrowserTab) -> List<Text> { tab.texts(css(".cut-table tbody td:nth-child(7)")) }

pub fn sums(tab: BrowserTab) -> List<Text> {
  show_list(tab, "Board by board")
  found = tab.texts(css(".sum"))
  show_list(tab, "Cut list")
  found
}

pub fn counting(from: Int, to: Int) -> Text {
  List.filled_by(to - from + 1, at => "#{from + at}").join(" ")
}

pub fn progress(tab: BrowserTab) -> Text { tab.texts(css(".progress")).join("") }

// The cut list's numbers, in its order.
pub fn numbers(tab: BrowserTab) -> Text { tab.texts(css(".cut-table tbody button")).join(" ") }

// Strokes and rounding move an edge by up to a pixel or so.
pub fn is_near(pixels: F64, wanted: F64) -> Bool { (pixels - wanted).abs() < 1.5 }
