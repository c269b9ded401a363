import test_tabs { BrowserTab, css, open_tab, role }
import /site/src/helpers { choose_from_job_menu, figures, fill_in, offcuts, selected, whole_boards }

with test_tabs

fn open_file(tab: BrowserTab, contents: Str) {
  tab.add_file("deck.json", "application/json", contents.bytes)
  choose_from_job_menu(tab, "Open a file")
  tab.drop_files(css(".drop-zone"), ["deck.json"])
}

test "a new job has no wood, and can be undone" {
  tab = open_tab("/")
  choose_from_job_menu(tab, "Start a new job")
  expect whole_boards(tab).is_empty() and selected(tab) == "Row 1, joists 1 to 19"
  expect figures(tab)[..2] == ["0%", "624' to go"]
  tab.click("Undo")
  expect tab.count(css(".piece")) == 21
}

test "removing every piece gives back the pile as it began" {
  tab = open_tab("/")
  tab.click("Buy 20' board")
  choose_from_job_menu(tab, "Remove every piece")
  expect whole_boards(tab) == ["16' × 8", "14' × 5", "12' × 12", "10' × 6", "8' × 10"]
  expect offcuts(tab).is_empty() and figures(tab)[4] == "0 boards"
  choose_from_job_menu(tab, "Load the example")
  expect tab.count(css(".piece")) == 21
}

test "a job that's saved to a file opens again" {
  tab = open_tab("/")
  tab.click("Use 16' board")
  choose_from_job_menu(tab, "Save to a file")
  choose_from_job_menu(tab, "Start a new job")
  open_file(tab, tab.downloads()[0].text())
  expect offcuts(tab) == [`10' 7 7/8"`, `6' 7 3/4"`] and tab.count(role(:dialog)) == 0
}

test "a file whose boards don't add up is refused" {
  tab = open_tab("/")
  choose_from_job_menu(tab, "Save to a file")
  open_file(tab, tab.downloads()[0].text().replace(`"length":3072`, `"length":3071`))
  expect tab.has_text(role(:dialog), "or it's damaged")
  tab.click("Cancel")
  expect tab.is_disabled("Undo")
}

test "a file is refused if the form would refuse its deck" {
  tab = open_tab("/")
  choose_from_job_menu(tab, "Start a new job")
  fill_in(tab, "Deck length", "4")
  choose_from_job_menu(tab, "Save to a file")
  open_file(tab, tab.downloads()[0].text().replace(`"min_joists":3`, `"min_joists":6`))
  expect tab.has_text(role(:dialog), "or it's damaged")
  tab.click("Cancel")
  expect not tab.is_disabled("Buy 8' board")
}
