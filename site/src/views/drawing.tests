import test_tabs { BoundingBox, BrowserTab, css, open_tab, wait }
import /site/src/helpers { is_near }

with test_tabs

test "the last row is drawn ripped, and ends where the joists do" {
  tab = open_tab("/")
  joist = tab.bounding_boxes(css(".joist"))[0]
  last_row = tab.bounding_box(css("#stretch-25-0 .gap"))
  expect is_near(last_row.y + last_row.height, joist.y + joist.height)
  expect is_near(last_row.height, joist.height * 3.375 / 144.0)
}

test "a flag's ring is centered on its two joints" {
  tab = open_tab("/")
  ring = tab.bounding_box(css(".flag"))
  lower_right = tab.bounding_box("Piece: Row 7, joists 13 to 19")
  expect is_near(ring.x + ring.width / 2.0, lower_right.x)
  expect is_near(ring.y + ring.height / 2.0, lower_right.y)
}

test "a piece is laid just where its preview was, in the color of new wood" {
  tab = open_tab("/")
  tab.hover("Buy 8' board")
  preview = tab.bounding_box(css(".preview rect"))
  tab.click("Buy 8' board")
  piece = tab.bounding_box(css(".piece.to_buy"))
  expect is_near(piece.x, preview.x) and is_near(piece.width, preview.width)
}

test "the bars in the pile and in the list of boards are to scale" {
  tab = open_tab("/")

  // The selected gap takes 64 of an 8 foot board's 96 inches.
  bars = tab.bounding_boxes(css(".whole .bar"))
  expect is_near(bars[4].width, bars[0].width / 2.0)
  expect is_near(tab.bounding_boxes(css(".whole .bar span"))[4].width, bars[4].width * 64.0 / 96.0)

  // Piece 17 is 112 of the 120 inches of the fourteenth board in use.
  tab.click("Board by board")
  planks = tab.bounding_boxes(css(".plank"))
  expect is_near(planks[13].width, planks[0].width * 10.0 / 16.0)
  expect is_near(
    tab.bounding_box(css(".plank span", text: "#17")).width,
    planks[13].width * 112.0 / 120.0,
  )
}

// Whether the selection's outline is in the drawing's frame, and in the window.
fn shows_selection(tab: BrowserTab) -> Bool {
  outline = tab.bounding_box(css(".outline"))
  window = BoundingBox { x: 0.0, y: 0.0, width: 1280.0, height: 800.0 }
  outline.overlaps(tab.bounding_box(css(".frame"))) and outline.overlaps(window)
}

test "a drawing that's zoomed in follows the arrows, and the page stays put" {
  tab = open_tab("/")
  for _ in 0..2 { tab.click("Zoom in") }
  frame = tab.bounding_box(css(".frame"))
  tab.focus("Gap: Row 9, joists 15 to 19")
  for _ in 0..16 { tab.press("down") }
  wait(1s)
  expect shows_selection(tab) and tab.bounding_box(css(".frame")) == frame
}

test "at any zoom, the selection is in sight however it has moved" {
  set_time_limit(120s)

  tab = open_tab("/")
  for _ in 0..each(0, 1, 3) { tab.click("Zoom in") }

  // These pieces are far apart, and a pick goes on to the next gap.
  for button in ["Show piece 1", "Show piece 3", "Show piece 8", "Remove", "Use 16' board"] {
    tab.click(button)
    wait(1s)
    expect shows_selection(tab)
  }

  tab.focus(css(`.stretch[tabindex="0"]`))
  for key in ["up", "up", "left", "left", "right", "right", "down", "down", "down"] {
    tab.press(key)
    wait(1s)
    expect shows_selection(tab)
  }
}
