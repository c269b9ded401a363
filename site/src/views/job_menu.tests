import test_tabs { BrowserTab, css, open_tab, role }
import /site/src/helpers {
  add_boards, choose_from_job_menu, figure, fill_in, has_toast, offcuts, open_file, open_prices,
  selected, set_price, stop_selling, tab_with_new_job, whole_boards,
}

with test_tabs

test "a new job has no wood, and can be undone" {
  tab = open_tab("/")
  choose_from_job_menu(tab, "Start a new job")
  expect whole_boards(tab).is_empty() and selected(tab) == "Row 1, joists 1 to 19"
  expect figure(tab, "Covered") == ["0%", "624' to go"]
  tab.click("Undo")
  expect tab.count(css(".piece")) == 21
}

test "removing every piece gives back the pile as it began" {
  tab = open_tab("/")
  tab.click("Buy 20' board")
  choose_from_job_menu(tab, "Remove every piece")
  expect whole_boards(tab) == ["16' × 8", "14' × 5", "12' × 12", "10' × 6", "8' × 10"]
  expect offcuts(tab).is_empty() and figure(tab, "To buy") == ["0 boards", "$0.00"]
  choose_from_job_menu(tab, "Load the example")
  expect tab.count(css(".piece")) == 21
}

test "a job that's saved to a file opens again" {
  tab = open_tab("/")
  tab.click("Use 16' board")
  choose_from_job_menu(tab, "Save to a file")
  choose_from_job_menu(tab, "Start a new job")
  open_file(tab, tab.downloads()[0].text())
  expect offcuts(tab) == [`10' 7 7/8"`, `6' 7 3/4"`] and tab.count(role(:dialog)) == 0
}

test "a file whose boards don't add up is refused" {
  tab = open_tab("/")
  choose_from_job_menu(tab, "Save to a file")
  open_file(tab, tab.downloads()[0].text().replace(`"length":3072`, `"length":3071`))
  expect tab.has_text(role(:dialog), "or it's damaged")
  tab.click("Cancel")
  expect tab.is_disabled("Undo")
}

test "a file is refused if the form would refuse its deck" {
  tab = open_tab("/")
  choose_from_job_menu(tab, "Start a new job")
  fill_in(tab, "Deck length", "4")
  choose_from_job_menu(tab, "Save to a file")
  open_file(tab, tab.downloads()[0].text().replace(`"min_joists":3`, `"min_joists":6`))
  expect tab.has_text(role(:dialog), "or it's damaged")
  tab.click("Cancel")
  expect not tab.is_disabled("Buy 8' board")
}

const previous_item = "Bring back the previous job"

fn has_previous(tab: BrowserTab) -> Bool {
  tab.click("Job")
  is_enabled = not tab.is_disabled(previous_item)
  tab.press("escape")
  is_enabled
}

// Two real jobs: the current one has an 8' board, and the previous one has a 12' board.
fn tab_with_two_jobs() -> BrowserTab {
  tab = tab_with_new_job()
  add_boards(tab, 1, "12")
  choose_from_job_menu(tab, "Start a new job")
  add_boards(tab, 1, "8")
  tab
}

test "a replaced job outlasts the example, a blank job and a reload, and can trade places" {
  tab = tab_with_new_job()
  add_boards(tab, 4, "12")
  tab.click("Use 12' board")
  choose_from_job_menu(tab, "Load the example")
  choose_from_job_menu(tab, "Start a new job")
  tab.reload()
  choose_from_job_menu(tab, previous_item)
  expect tab.is_visible("Piece: Row 1, joists 1 to 10") and whole_boards(tab) == ["12' × 3"]

  choose_from_job_menu(tab, "Start a new job")
  add_boards(tab, 1, "8")
  choose_from_job_menu(tab, previous_item)
  expect tab.is_visible("Piece: Row 1, joists 1 to 10") and whole_boards(tab) == ["12' × 3"]
  choose_from_job_menu(tab, previous_item)
  expect tab.count(css(".piece")) == 0 and whole_boards(tab) == ["8' × 1"]
}

test "there's nothing to bring back until a real job has been replaced" {
  tab = open_tab("/")
  expect not has_previous(tab)
  choose_from_job_menu(tab, "Start a new job")
  choose_from_job_menu(tab, "Load the example")
  tab.click("Use 16' board")
  choose_from_job_menu(tab, "Remove every piece")
  expect not has_previous(tab)
  choose_from_job_menu(tab, "Start a new job")
  expect has_previous(tab)
}

test "however a job is replaced, it comes back exactly as it was, with its prices" {
  tab = open_tab("/")
  choose_from_job_menu(tab, "Save to a file")
  tab.click("Buy 20' board")
  tab.click("Piece: Row 3, joists 1 to 5")
  tab.click("Remove")
  set_price(tab, 20, "40")
  stop_selling(tab, [10])
  choose_from_job_menu(tab, "Save to a file")

  (way, price) =
    each(("Start a new job", "40.00"), ("Load the example", "40.00"), ("file", "33.00"))
  if way == "file" {
    open_file(tab, tab.downloads()[0].text())
  } else {
    choose_from_job_menu(tab, way)
  }

  open_prices(tab)
  expect tab.value("Price for 20'") == price
  fill_in(tab, "Price for 20'", "5")
  tab.reload()

  choose_from_job_menu(tab, previous_item)
  choose_from_job_menu(tab, "Save to a file")
  expect tab.downloads()[2].text() == tab.downloads()[1].text()
}

test "the example leaves the prices and ticks alone, and so does a price that's refused" {
  tab = tab_with_new_job()
  set_price(tab, 8, "$13.75")
  stop_selling(tab, [14])
  choose_from_job_menu(tab, "Load the example")
  tab.reload()

  open_prices(tab)
  expect tab.value("Price for 8'") == "13.75" and not tab.is_checked("14' boards")
  fill_in(tab, "Price for 8'", each("0", "1000.01", "free"))
  expect has_toast(tab, "Give a price from 0.01 to 1,000 dollars.")
  expect tab.value("Price for 8'") == "13.75"
}

test "one Undo puts both jobs back where they were" {
  tab = tab_with_two_jobs()
  choose_from_job_menu(tab, each(previous_item, "Start a new job"))
  tab.click("Undo")
  expect whole_boards(tab) == ["8' × 1"]
  tab.reload()
  choose_from_job_menu(tab, previous_item)
  expect whole_boards(tab) == ["12' × 1"]
}

test "Redo keeps the replaced job again" {
  tab = tab_with_two_jobs()
  choose_from_job_menu(tab, "Start a new job")
  tab.click("Undo")
  tab.click("Redo")
  tab.reload()
  choose_from_job_menu(tab, previous_item)
  expect whole_boards(tab) == ["8' × 1"]
}

test "two tabs take turns at trading the same two jobs, and neither is lost" {
  second = open_tab("/")
  first = tab_with_two_jobs()
  for (tab, boards) in [(second, "12' × 1"), (first, "8' × 1"), (second, "12' × 1")] {
    choose_from_job_menu(tab, previous_item)
    expect whole_boards(first) == [boards] and whole_boards(second) == [boards]
  }

  expect first.is_disabled("Undo")
}

test "damage to one saved job leaves the other" {
  tab = tab_with_two_jobs()
  (key, boards) = each(("deck-project", "12' × 1"), ("deck-previous-project", "8' × 1"))
  tab.store(:local, key, `{"plan":`)
  tab.reload()
  if has_previous(tab) { choose_from_job_menu(tab, previous_item) }
  expect whole_boards(tab) == [boards]
}

test "a job is kept even if the browser's storage has no room for two copies of it" {
  tab = open_tab("/")
  tab.click("Use 16' board")

  // Chromium gives a site this many characters. A blank job takes under 1,000.
  room = 5 * 1024 * 1024 - (tab.stored(:local, "deck-project") else "").size
  tab.store(:local, "filler", "x".repeat(room - 1000))
  choose_from_job_menu(tab, "Start a new job")
  tab.store(:local, "filler", none)
  tab.reload()
  choose_from_job_menu(tab, previous_item)
  expect tab.count(css(".piece")) == 22
}
