// Reads back the panel.
import test_tabs { BrowserTab, css, role }

fn only_text(tab: BrowserTab, selector: Str) -> Text {
  texts = tab.texts(css(selector))
  expect (selector, texts.size) == (selector, 1)
  texts[0]
}

pub fn heading(tab: BrowserTab) -> Text { only_text(tab, "h1") }

pub fn progress(tab: BrowserTab) -> Text { only_text(tab, ".progress") }

pub fn purse(tab: BrowserTab) -> Text { only_text(tab, ".purse") }

pub fn line(tab: BrowserTab) -> Text { only_text(tab, ".remark") }

pub fn readings(tab: BrowserTab) -> List<Text> { [progress(tab), purse(tab), line(tab)] }

pub fn standings(tab: BrowserTab) -> List<Text> { tab.texts(css(".roster small")) }

pub fn trapped(tab: BrowserTab) -> List<Text> { tab.texts(css(".roster .tone-bad strong")) }

pub fn is_hurrying(tab: BrowserTab) -> Bool {
  tab.attribute("Hold to hurry", "aria-pressed") == "true"
}

pub fn tally(tab: BrowserTab) -> Text { only_text(tab, ".tally") }

pub fn shows_rosette(tab: BrowserTab) -> Bool { tab.is_visible(role(:img, "Won without a retry")) }

// Each field's stars in the list, with an R if it has a rosette.
pub fn honors(tab: BrowserTab) -> Text {
  List
    .filled_by(7, i => {
      item = ".fields li:nth-child({i + 1})"
      rosettes = tab.count(css("{item} [aria-label='Won without a retry']"))
      "{tab.count(css("{item} .earned"))}{"R".repeat(rosettes)}"
    })
    .join(" ")
}
