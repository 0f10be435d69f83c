// Steps that the page tests share.
import json
import test_tabs { BrowserTab, css, open_tab, role }
import ./crew { Worker }
import ./drill/voice { Voice }
import ./rules/learner { Learner }

// With a fake voice, a test can run in the simulated browser, which is much quicker than Chromium.
// This one can't speak, so every sentence is written.
pub data Silence {}

pub Silence is Voice {
  fn say(self, _text: Str) {}
  fn wait_for_start(self) -> Voice.wait_for_start { :failed }
  fn wait_for_end(self) -> Voice.wait_for_end { :failed }
}

pub type Stage = silent | talking | finished | broken

// A voice that puts each text at `first`, where it stays until the test sets `stage`.
pub data Talker { first: Stage = :talking, stage: Stage = :silent }

// From a fake, :timed_out means "nothing yet", so the page goes on waiting.
pub Talker is Voice {
  fn say(edit self, _text: Str) { @stage = @first }

  fn wait_for_start(self) -> Voice.wait_for_start {
    match @stage {
      :silent => :timed_out
      :talking | :finished => :begun
      :broken => :failed
    }
  }

  fn wait_for_end(self) -> Voice.wait_for_end {
    match @stage {
      :silent | :talking => :timed_out
      :finished => :ended
      :broken => :failed
    }
  }
}

// Each text that the voice has been given, whether or not it could say it.
pub fn voiced() -> List<Text> { Voice.say.calls.map(call => call.args.text) }

pub fn last_voiced() -> Text {
  voiced().last() else panic("the voice has been given nothing")
}

pub fn enroll(tab: BrowserTab, name: Str, language: Str) {
  tab.type("Your name", name)
  tab.type("Your language", language)
  tab.click("Start")
}

// Opens the page, and starts the drill as a new worker who speaks Tagalog.
pub fn start() -> BrowserTab {
  tab = open_tab("/")
  enroll(tab, "Jomar", "Tagalog")
  tab
}

// What's saved for a worker at this point, who is that same one unless it says otherwise.
pub fn record_of(
  played: Learner,
  id: Str = "jomar",
  name: Str = "Jomar",
  language: Str = "Tagalog",
) -> Text {
  json.encode(Worker { id, name, language, learner: played })
}

// The page takes this for another tab's save.
pub fn store_record(tab: BrowserTab, record: Str, id: Str = "jomar") {
  tab.store_file("workers/{id}", record.bytes)
}

pub fn stored_record(tab: BrowserTab) -> Text {
  tab.stored_file("workers/jomar")?.text() else panic("the worker has been saved")
}

// Opens the drill for a worker who was saved at this point.
pub fn resume(played: Learner) -> BrowserTab { resume_record(record_of(played)) }

pub fn resume_record(record: Str) -> BrowserTab {
  tab = open_tab("/")
  store_record(tab, record)
  tab.visit("/?screen=drill&worker=jomar")
  tab
}

// Opens the office's hint editor, which has every word's picture.
pub fn open_hints() -> BrowserTab {
  tab = open_tab("/?screen=office")
  tab.click(role(:tab, "Hints"))
  tab
}

pub fn open_sheet(tab: BrowserTab, contents: [u8]) {
  tab.add_file("hints.csv", "text/csv", contents)
  tab.type(css("input[type=file]"), "hints.csv")
}

pub fn go_to_office(tab: BrowserTab) {
  tab.click("Site Words by Doing")
  tab.click("Office")
}

// The office's table links to My words, which leads to the drill.
pub fn go_from_office_to_yard(tab: BrowserTab, name: Str) {
  tab.click(name)
  tab.click("To the yard")
}

// The cells under this heading in the office's table.
pub fn office_column(tab: BrowserTab, heading: Str) -> List<Text> {
  position = tab.texts(css("thead th")).find(heading) else panic("the table has no such column")
  tab.texts(css("tbody tr > :nth-child({position + 1})"))
}

// Goes to the office, and reads its list without the pictures, some of which have a digit.
pub fn hardest_words(tab: BrowserTab) -> List<Text> {
  go_to_office(tab)
  tab.texts(css("ol li > :has(strong)"))
}

// This uses the keys, since a pointer in the yard needs a real browser, which is much slower.
pub fn carry(tab: BrowserTab, piece: Str, place: Str) {
  tab.press_in("Store: {piece}", "enter")
  tab.press_in(place, "enter")
}

pub fn on_mat(tab: BrowserTab) -> Text? { tab.attribute("on the mat", "aria-description") }

pub fn sentence(tab: BrowserTab) -> Text { tab.texts(css("h1")).join("|") }

// The sentence, with "_" for each blank.
pub fn written(tab: BrowserTab) -> Text {
  tab.texts(css("h1 button")).map(word => if word.is_empty() { "_" } else { word }).join(" ")
}

pub fn nth_word(position: Int) -> Text { css("h1 button:nth-of-type({position})") }

// The strip's cards without their hints, as in "New word bucket", or "" if it has none.
pub fn word_cards(tab: BrowserTab) -> Text {
  tab.texts(css(".word-card small, .word-card strong")).join(" ")
}

// An instruction as a person reads or hears it, with no help from the page's own code.
pub data Order { count: Int, size: Text, thing: Text, place: Text }

pub fn read_order(tab: BrowserTab) -> Order { order_in(sentence(tab)) }

pub fn order_in(text: Str) -> Order {
  said = text.lower_ascii().replace(",", "")
  words = said.words().list()
  numbers = ["one", "two", "three", "four", "five"]
  things = ["pipe", "plank", "ladder", "chain", "bucket", "brick", "cone", "bag"]
  thing = things.find_where(it => said.contains(it)) else panic("the order names no thing")
  sizes = if thing < 4 { ["long", "short"] } else { ["big", "small"] }
  landmark = ["mixer", "truck", "bench", "scaffold", "cabin"].first_where(it => words.has(it))
  relation = ["behind", "in front of", "on", "under"].first_where(it => said.contains(" {it} "))
  Order {
    count: (numbers.find_where(it => words.has(it)) else 0) + 1,
    size: sizes.first_where(it => words.has(it)) else sizes[0],
    thing: things[thing],
    place: if landmark is some(name) {
      "{relation else "left of"} the {name}"
    } else {
      "on the mat"
    },
  }
}

pub fn carry_out(tab: BrowserTab, order: Order) {
  for _ in 0..order.count { carry(tab, "{order.size} {order.thing}", order.place) }
  tab.click("Check")
}

// Answers right, going just by what the voice was given last.
pub fn obey_voice(tab: BrowserTab) { carry_out(tab, order_in(last_voiced())) }

pub fn finish_scenes(tab: BrowserTab, count: Int) {
  for _ in 0..count {
    carry_out(tab, read_order(tab))
    tab.click("Next")
  }
}

// How `samples.two_short_pipes` is written in full, and how it's written for `workers.listening()`.
pub const whole = "Put two short pipes behind the mixer"
pub const blanked = "Put _ short _ _ the _"

// Answers that instruction right, which finishes the scene and leaves no blank.
pub fn deliver_two_pipes(tab: BrowserTab) {
  for _ in 0..2 { carry(tab, "short pipe", "behind the mixer") }
  tab.click("Check")
  expect tab.is_visible("Next") and written(tab) == whole
}
