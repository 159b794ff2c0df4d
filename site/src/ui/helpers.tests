import test_tabs { BrowserTab, css, open_tab }

pub fn open_sample(name: Str = "Mixed revision") -> BrowserTab {
  tab = open_tab("/")
  tab.click(name)
  tab
}

pub fn open_pasted(text: Str) -> BrowserTab {
  tab = open_tab("/")
  tab.paste("Worksheet text", text)
  tab.click("Find the questions")
  tab
}

pub fn word(text: Str) -> Text { css(".word", text: text) }

pub fn step(title: Str) -> Text { css("[role=tab]", showing: title) }

// The pieces that the preview has colored in.
pub fn lit(tab: BrowserTab) -> List<Text> {
  tab.texts(css(".run.lit")).map(text => text.replace("\u{a0}", " "))
}

pub fn tally(tab: BrowserTab) -> List<Text> { tab.texts(css(".title-bar .badge")) }
