import test_tabs { BrowserTab, css, open_tab }
import /site/src/helpers { add_boards }

with test_tabs

// Whether all of the target is in the part of the panel that shows.
fn is_in_sight(tab: BrowserTab, target: Str) -> Bool {
  (box, panel) = (tab.bounding_box(target), tab.bounding_box(css(".shelves")))
  panel.y - 1.0 <= box.y and box.y + box.height <= panel.y + panel.height + 1.0
}

const store_heading = css("h3", text: "Buy a new board")

test "on a phone, the panel shows that it has boards to buy" {
  tab = open_tab("/")
  tab.resize(390, 800)
  expect is_in_sight(tab, store_heading)
}

test "however full the pile and small the screen, the store is in sight, and leads to its boards" {
  set_time_limit(120s)

  tab = open_tab("/")
  for inches in 1..=each(0, 10) { add_boards(tab, 1, "9' {inches}") }
  (width, height) = each((320, 570), (800, 390), (768, 1024), (1280, 600))
  tab.resize(width, height)
  expect is_in_sight(tab, store_heading)

  tab.click("Buy a new board")
  expect is_in_sight(tab, "Buy 8' board")
}

test "the store's heading doesn't cover wood that the keyboard has reached" {
  tab = open_tab("/")
  tab.resize(390, 700)
  tab.focus("Use 16' board")
  for next in ["Use 14' board", "Use 12' board", "Use 10' board", "Use 8' board"] {
    tab.press("tab")
    expect tab.is_focused(next) and is_in_sight(tab, next)
    expect not tab.bounding_box(next).overlaps(tab.bounding_box(store_heading))
  }
}
