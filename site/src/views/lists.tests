import json
import test_tabs { BrowserTab, css, open_blank_tab, open_tab }
import /site/src/helpers {
  add_boards, cut_rows, fill_in, is_near, notes, selected, sums, tab_with_new_job,
}
import /site/src/rules/deck { Deck, Span }
import /site/src/rules/example
import /site/src/rules/lengths { foot, inch, parse }
import /site/src/rules/lumber { WoodId }
import /site/src/rules/plan { Plan }
import /site/src/rules/project { Project }

with test_tabs

test "the cut list follows each board through the saw" {
  tab = open_tab("/")
  expect cut_rows(tab)[..4] == [
    `#1 | A (16') | 16' (192") | 1 | 1 to 13 | Use its full length`,
    `#2 | B (16') | 5' 4" (64") | 3 | 1 to 5 | Cut #3 from the offcut`,
    `#3 | B (16') | 5' 4" (64") | 3 | 15 to 19 | Cut #4 from the offcut`,
    `#4 | B (16') | 4' (48") | 6 | 1 to 4 | 1' 3 5/8" is left over`,
  ]

  tab.click("Show piece 4")
  expect selected(tab) == "Row 6, joists 1 to 4"
}

test "only a board's last line says what's left, on screen, on paper and in the CSV" {
  tab = open_tab("/")
  for number in 2..=4 { tab.click("Piece {number} is cut") }
  tab.click("Download CSV")
  expect tab.downloads()[0].text().lines()[2..5] == [
    `2,B (16'),"5' 4"" (64"")",3,1 to 5,,Yes`,
    `3,B (16'),"5' 4"" (64"")",3,15 to 19,,Yes`,
    `4,B (16'),"4' (48"")",6,1 to 4,"1' 3 5/8"" is left over",Yes`,
  ]

  for is_printing in [true, false] {
    tab.set_printing(is_printing)
    expect notes(tab)[1..4] == ["", "", `1' 3 5/8" is left over`]
  }

  tab.click("Piece 4 is cut")
  expect notes(tab)[1..4]
    == ["Cut #4 from the offcut", "Cut #4 from the offcut", `1' 3 5/8" is left over`]
}

test "a separate offcut has its own last line, and an earlier line still says to rip" {
  tab = tab_with_new_job()
  fill_in(tab, "Deck length", "8")
  fill_in(tab, "Deck width", `1' 2"`)
  add_boards(tab, 1, "24")
  for label in ["Use 24' board", "Piece 1 is cut", "Show piece 1", "Take up"] { tab.click(label) }
  fill_in(tab, "Deck length", "4")
  for (row, offcut) in [(3, `15' 11 7/8"`), (1, `11' 11 3/4"`), (2, "8'")] {
    tab.click("Gap: Row {row}, joists 1 to 4")
    tab.click("Use {offcut} offcut")
  }

  expect notes(tab)[0] == `Rip to 2 3/4" wide. Cut #3 from the offcut`
  for number in 2..=4 { tab.click("Piece {number} is cut") }
  expect notes(tab) == [`Rip to 2 3/4" wide.`, `7' 11 5/8" is left over`, `3' 11 7/8" is left over`]
}

test "pieces that are cut to the lengths as written fill each row, to the sixteenth" {
  tab = open_tab("/")
  tab.click("More")
  fill_in(tab, "Deck width", `16"`)
  fill_in(tab, "Deck length", `30' 0 5/16"`)
  fill_in(tab, "Joist spacing", "19 3/16")
  fill_in(tab, "End overhang", "3/8")
  tab.click("Fill the rest")

  var row_lengths = [0, 0, 0]
  for at, row in cut_rows(tab) {
    cells = row.split('|').map(cell => Text(cell.trim()))
    (feet, inches) = cells[2].cut('(')
    length = parse(feet, :feet) else panic("a cut's length can be read")
    expect cells[0] == "#{at + 1}"
    expect parse(inches?.strip_suffix(")") else "", :feet) == length
    row_lengths[(cells[3].to_int() else panic("a row is a number")) - 1] += length
  }

  // That's 360 5/16 inches, and 3/8 more at each end.
  expect row_lengths == [361 * inch + 1; 3]
}

test "the cut list sorts by length, and not by how it's written" {
  tab = open_tab("/")
  tab.click("Cut to")
  expect tab.texts(css(".cut-table tbody button"))[..4] == ["#7", "#4", "#2", "#3"]
}

test "the download has every cut" {
  tab = open_tab("/")
  tab.click("Buy 8' board")
  tab.click("Download CSV")
  lines = tab.downloads()[0].text().lines().map(line => Text(line))
  expect lines.size == 23
  expect lines[22] == `22,AP (new 8'),"5' 4"" (64"")",9,15 to 19,"2' 7 7/8"" is left over",`
}

test "each board is shown adding up" {
  tab = open_tab("/")
  shown = sums(tab)
  expect shown.size == 18
  expect shown[..2] == ["16', used whole", `5' 4" + 5' 4" + 4' + 3/8" saw + 1' 3 5/8" left = 16'`]
}

test "the lists say when they're empty" {
  tab = open_tab("/")
  fill_in(tab, "Joist spacing", "12")
  expect tab.is_visible("Lay a piece, and its cut will be listed here.")
  tab.click("Board by board")
  expect tab.is_visible("No board is in use yet.")
}

test "the last row's pieces say what width to rip them to" {
  tab = open_tab("/")
  expect tab.texts(css(".caption"))
    == [`24' × 12' · joists 16" on center · 5 1/2" boards, 1/8" apart · last row ripped to 3 3/8"`]

  // Two rows and their gaps take 11 1/4 inches.
  fill_in(tab, "Deck width", `15"`)
  expect cut_rows(tab)[1].contains(`| 3 | 1 to 5 | Rip to 3 3/4" wide.`)
  expect cut_rows(tab).count(row => row.contains("Rip")) == 3
}

test "a printout has every list, and none of the controls" {
  tab = open_tab("/")
  expect not tab.is_visible(css(".total")) and tab.is_visible("Use 8' board")
  tab.set_printing(true)
  expect tab.is_visible(css(".total")) and not tab.is_visible("Use 8' board")
  expect cut_rows(tab).size == 21 and tab.count(css(".sum")) == 18
}

test "a printout has the whole drawing, even if it was zoomed in" {
  tab = open_tab("/")
  tab.click("Zoom in")
  tab.set_printing(true)
  expect tab.bounding_box(css(".deck")).width <= tab.bounding_box(css("main")).width
}

test "a cut's joists are on one line, on a phone, a wide screen and paper" {
  (width, is_printing) = each((390, false), (1280, false), (1280, true))
  tab = open_tab("/")
  tab.resize(width, 800)
  tab.set_printing(is_printing)
  expect tab.texts(css(".joists-cell"))[..3] == ["1 to 13", "1 to 5", "15 to 19"]
  cells = tab.bounding_boxes(css(".joists-cell"))
  expect is_near(cells[2].height, cells[0].height)
}

test "a phone shows the whole width of the cut list" {
  tab = open_tab("/")
  tab.resize(390, 800)
  expect not tab.overflows_horizontally(css(".cut-table"))
  expect tab.bounding_boxes(css(".cut-table td")).all(cell => cell.x + cell.width <= 390.0)
}

// Its cuts have long names and lengths, and the highest numbers of any row or joist.
fn job_with_wide_cells() -> Project {
  deck = Deck {
    length: 60 * foot - 1,
    width: 40 * foot,
    spacing: 8 * inch,
    board_width: 3 * inch,
    gap: 0,
  }

  var plan = Plan(deck)
  for _ in 0..26 { plan.add_board(8 * foot) }
  for row in 158..160 { plan.lay(Span { row, from: 62, to: 90 }, :store(20 * foot)) }
  Project { plan, offers: [] }
}

// Its one cut is 23' 10 15/16", which is as wide as a measurement gets.
fn job_with_widest_measurement() -> Project {
  var plan = Plan(Deck { length: 24 * foot - inch - 1 })
  plan.lay(Span { row: 0, from: 0, to: 18 }, :pile(WoodId { board: plan.add_board(24 * foot - 1) }))
  Project { plan, offers: [] }
}

fn expect_whole_measurements(tab: BrowserTab) {
  line = tab.bounding_boxes(css(".row-cell span"))[0].height
  cells = tab.bounding_boxes(css(".length-cell"))
  measurements = tab.bounding_boxes(css(".length-cell .measurement"))
  expect measurements.size == 2 * cells.size
  for at, box in measurements {
    cell = cells[at / 2]
    expect is_near(box.height, line) and box.x + box.width <= cell.x + cell.width
  }
}

test "a measurement isn't split across lines, and the CSV has ordinary spaces" {
  tab = tab_with_new_job()
  tab.click("More")
  fill_in(tab, "End overhang", "1 1/2")
  tab.click("Buy 14' board")
  tab.click("Download CSV")
  expect tab.downloads()[0].text().lines()[1]
    == `1,A (new 14'),"13' 5 1/2"" (161 1/2"")",1,1 to 11,"6 3/8"" is left over",`

  for (width, is_printing) in [(1280, false), (390, false), (720, true)] {
    tab.resize(width, 800)
    tab.set_printing(is_printing)
    expect tab.texts(css(".measurement")) == [`13' 5 1/2"`, `(161 1/2")`]
    expect_whole_measurements(tab)
  }
}

test "at any width, every cell of the cut list is in sight and uncut, with its joists on one line" {
  set_time_limit(120s)

  tab = open_blank_tab()
  project = each(job_with_wide_cells(), job_with_widest_measurement(), example.project())
  tab.store(:local, "deck-project", json.encode(project))
  tab.visit("/")

  // A sheet of paper is about 720 pixels across.
  screens = [320, 360, 370, 390, 600, 700, 768, 960, 1100, 1280].map(width => (width, false))
  for (width, is_printing) in screens + [(720, true), (1280, true)] {
    tab.resize(width, 800)
    tab.set_printing(is_printing)
    expect not tab.overflows_horizontally(css("html, .cut-table, .cut-table th, .cut-table td"))

    line = tab.bounding_boxes(css(".row-cell span"))[0].height
    joists = tab.bounding_boxes(css(".joists-cell span"))
    expect joists.all(box => is_near(box.height, line))
    expect cut_rows(tab).size == joists.size
    expect_whole_measurements(tab)
  }
}
