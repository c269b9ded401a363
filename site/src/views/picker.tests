import test_tabs { BrowserTab, css, open_tab }

with test_tabs

// Whether all of the target is in the part of the panel that shows.
fn is_in_sight(tab: BrowserTab, target: Str) -> Bool {
  (box, panel) = (tab.bounding_box(target), tab.bounding_box(css(".shelves")))
  panel.y - 1.0 <= box.y and box.y + box.height <= panel.y + panel.height + 1.0
}

const store_heading = css("h3", text: "Buy a new board")

test "on a phone, the panel shows that it has boards to buy" {
  tab = open_tab("/")
  tab.resize(390, 800)
  expect is_in_sight(tab, store_heading)
}
