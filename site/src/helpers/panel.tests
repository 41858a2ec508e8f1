// Reads back the panel.
import test_tabs { BrowserTab, css }

pub fn purse(tab: BrowserTab) -> Text { tab.texts(css(".purse")).join("") }
