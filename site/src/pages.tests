// Steps that the page tests share.
import test_tabs { BrowserTab, css, open_tab }

pub fn enroll(tab: BrowserTab, name: Str, language: Str) {
  tab.type("Your name", name)
  tab.type("Your language", language)
  tab.click("Start")
}

// Opens the page, and starts the drill as a new worker who speaks Tagalog.
pub fn start() -> BrowserTab {
  tab = open_tab("/")
  enroll(tab, "Jomar", "Tagalog")
  tab
}

pub fn carry(tab: BrowserTab, piece: Str, place: Str) {
  tab.click("Store: {piece}")
  tab.click(place)
}

pub fn on_mat(tab: BrowserTab) -> Text? { tab.attribute("on the mat", "aria-description") }

pub fn sentence(tab: BrowserTab) -> Text { tab.texts(css("h1")).join("|") }
