// Steps that the page tests share.
import json
import test_tabs { BrowserTab, css, open_tab, role }
import ./drill/voice { Voice }
import ./rules/learner { Learner }

// With no voice, a test can run in the simulated browser, which is much quicker than Chromium.
pub data Silence {}

pub Silence is Voice {
  fn say(self, _text: Str) {}
}

pub fn enroll(tab: BrowserTab, name: Str, language: Str) {
  tab.type("Your name", name)
  tab.type("Your language", language)
  tab.click("Start")
}

// Opens the page, and starts the drill as a new worker who speaks Tagalog.
pub fn start() -> BrowserTab {
  tab = open_tab("/")
  enroll(tab, "Jomar", "Tagalog")
  tab
}

// Opens the drill for the same worker, saved at this point.
pub fn resume(played: Learner) -> BrowserTab {
  saved = `{"id":"jomar","name":"Jomar","language":"Tagalog","learner":` + json.encode(played) + `}`
  tab = open_tab("/")
  tab.store_file("workers/jomar", saved.bytes)
  tab.visit("/?screen=drill&worker=jomar")
  tab
}

// Opens the office's hint editor, which has every word's picture.
pub fn open_hints() -> BrowserTab {
  tab = open_tab("/?screen=office")
  tab.click(role(:tab, "Hints"))
  tab
}

pub fn go_to_office(tab: BrowserTab) {
  tab.click("Site Words by Doing")
  tab.click("Office")
}

// This uses the keys, since a pointer in the yard needs a real browser, which is much slower.
pub fn carry(tab: BrowserTab, piece: Str, place: Str) {
  tab.press_in("Store: {piece}", "enter")
  tab.press_in(place, "enter")
}

pub fn on_mat(tab: BrowserTab) -> Text? { tab.attribute("on the mat", "aria-description") }

pub fn sentence(tab: BrowserTab) -> Text { tab.texts(css("h1")).join("|") }

// An instruction as a person reads it from the screen, with no help from the page's own code.
pub data Order { count: Int, size: Text, thing: Text, place: Text }

pub fn read_order(tab: BrowserTab) -> Order {
  said = sentence(tab).lower_ascii()
  words = said.words().list()
  numbers = ["one", "two", "three", "four", "five"]
  things = ["pipe", "plank", "ladder", "chain", "bucket", "brick", "cone", "bag"]
  thing = things.find_where(it => said.contains(it)) else panic("the order names no thing")
  sizes = if thing < 4 { ["long", "short"] } else { ["big", "small"] }
  landmark = ["mixer", "truck", "bench", "scaffold", "cabin"].first_where(it => words.has(it))
  relation = ["behind", "in front of", "on", "under"].first_where(it => said.contains(" {it} "))
  Order {
    count: (numbers.find_where(it => words.has(it)) else 0) + 1,
    size: sizes.first_where(it => words.has(it)) else sizes[0],
    thing: things[thing],
    place: if landmark is some(name) {
      "{relation else "left of"} the {name}"
    } else {
      "on the mat"
    },
  }
}

pub fn carry_out(tab: BrowserTab, order: Order) {
  for _ in 0..order.count { carry(tab, "{order.size} {order.thing}", order.place) }
  tab.click("Check")
}

pub fn finish_scenes(tab: BrowserTab, count: Int) {
  for _ in 0..count {
    carry_out(tab, read_order(tab))
    tab.click("Next")
  }
}
