// What a worker earns by listening, on every screen that shows it.
import test_tabs { BrowserTab, css, wait }
import ./art/boxes { measure }
import ./drill/voice { Voice }
import ./pages { Talker, carry, go_to_office, heard, resume, written }
import ./rules/learner
import ./rules/samples { ladder_yard, longest }

with test_tabs, Voice = Talker {}

const whole = "Put two short pipes behind the mixer"

// "Two", "pipe", "behind", "mixer", "bucket" and "truck" have stars, and "pipe" has two ear
// credits.
fn open_scene() -> BrowserTab {
  tab = resume(learner.listening())
  expect written(tab) == "Put _ short _ _ the _" and heard() == [whole]
  tab
}

fn answer_right(tab: BrowserTab) {
  for _ in 0..2 { carry(tab, "short pipe", "behind the mixer") }
  tab.click("Check")
  expect tab.is_visible("Next") and written(tab) == whole
}

fn praise(tab: BrowserTab) -> List<Text> { tab.texts(css(".praise li, .praise p")) }

// The ear credits that My words shows for each starred word.
fn ear_credits(tab: BrowserTab) -> Text {
  tab.click("My words")
  shown = tab.texts(css("li:has(.ear-credits) > :is(strong, .ear-credits)")).join(" ")
  tab.click("To the yard")
  shown.replace(" of 3 by ear", "")
}

// How many words the top bar, My words and the office say are known by ear.
fn totals(tab: BrowserTab) -> List<Text> {
  tab.click("My words")
  own = tab.texts(css(".ear-score, .total.by-ear"))
  go_to_office(tab)
  own + tab.texts(css("tbody tr > :nth-child(5)"))
}

test "a right answer earns an ear credit for each blank, and a third makes a word known by ear" {
  tab = open_scene()
  expect tab.texts(css(".ear-score")) == ["0 known by ear"]
  tab.click("Listen")
  tab.click("Listen")
  wait(1m)
  answer_right(tab)
  expect praise(tab) == [
    "two ★ +1 by ear",
    "short +1",
    "pipe ★ +1 by ear",
    "behind ★ +1 by ear",
    "mixer ★ +1 by ear",
    "Now known by ear: pipe",
  ]

  expect ear_credits(tab) == "two 1 pipe 3 bucket 0 behind 1 mixer 1 truck 0"
  expect totals(tab) == ["1 known by ear", "1 of 27 known by ear", "1"]
}

test "a fourth ear credit isn't news, and shows as three" {
  tab = resume(learner.listening_to(longest, ladder_yard, 3))
  for _ in 0..3 { carry(tab, "short ladder", "in front of the scaffold") }
  tab.click("Check")
  expect praise(tab).size == 5 and praise(tab).all(line => line.ends_with(" ★ +1 by ear"))
  expect ear_credits(tab).starts_with("one 3 two 3 three 3 four 3")
}

test "the longest praise fits its strip, and the strip fits the window" {
  tab = resume(learner.listening_to(longest, ladder_yard, 2))
  (width, height) = each((1280, 720), (390, 800), (360, 640))
  tab.resize(width, height)
  for _ in 0..3 { carry(tab, "short ladder", "in front of the scaffold") }
  tab.click("Check")
  expect praise(tab).last() == "Now known by ear: three, short, ladder, in front of, scaffold"
  (strip, text) = (measure(tab, "footer"), measure(tab, ".praise > *"))
  expect strip.contains(text) and text.is_clear_of(measure(tab, ".controls"))
  expect strip.bottom <= F64(height)
}
