import test_tabs { BrowserTab, css }

pub fn news(tab: BrowserTab) -> Text { tab.texts(css(".news")).join("") }

pub fn selected(tab: BrowserTab) -> Text { tab.texts(css(".selected-stretch h2")).join("") }

pub fn whole_boards(tab: BrowserTab) -> List<Text> { tab.texts(css(".shelf.whole .size")) }

pub fn offcuts(tab: BrowserTab) -> List<Text> { tab.texts(css(".shelf.offcut .size")) }
