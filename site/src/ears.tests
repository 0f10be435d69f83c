// What a worker earns by listening, on every screen that shows it.
import test_tabs { BrowserTab, css, wait }
import ./art/boxes { measure }
import ./drill/voice { Voice }
import ./old_saves/old_saves
import ./pages {
  Talker, blanked, carry, deliver_two_pipes, go_from_office_to_yard, go_to_office, hardest_words,
  last_voiced, nth_word, obey_voice, office_column, resume, resume_record, voiced, whole,
  word_cards, written,
}
import ./rules/samples { ladder_yard, longest }
import ./rules/words { scored_words }
import ./rules/workers

with test_tabs, Voice = Talker {}

// "Two", "pipe", "behind", "mixer", "bucket" and "truck" have stars, and "pipe" has two ear
// credits.
fn open_scene() -> BrowserTab {
  tab = resume(workers.listening())
  expect written(tab) == blanked and voiced() == [whole]
  tab
}

fn praise(tab: BrowserTab) -> List<Text> { tab.texts(css(".praise li, .praise p")) }

fn headline(tab: BrowserTab) -> Text { tab.texts(css(".praise strong")).join("|") }

// The ear credits that My words shows for each starred word.
fn ear_credits(tab: BrowserTab) -> Text {
  tab.click("My words")
  shown = tab.texts(css("li:has(.ear-credits) > :is(strong, .ear-credits)")).join(" ")
  tab.click("To the yard")
  shown.replace(" of 3 by ear", "")
}

// How many words the top bar, My words and the office say are known by ear.
fn totals(tab: BrowserTab) -> List<Text> {
  tab.click("My words")
  own = tab.texts(css(".ear-score, .total.by-ear"))
  go_to_office(tab)
  own + office_column(tab, "Known by ear")
}

test "a right answer earns an ear credit for each blank, and a third makes a word known by ear" {
  tab = open_scene()
  expect tab.texts(css(".ear-score")) == ["0 known by ear"]
  tab.click("Listen")
  tab.click("Listen")
  wait(1m)
  deliver_two_pipes(tab)
  expect praise(tab) == [
    "two ★ +1 by ear",
    "short +1",
    "pipe ★ +1 by ear",
    "behind ★ +1 by ear",
    "mixer ★ +1 by ear",
    "Now known by ear: pipe",
  ]

  expect ear_credits(tab) == "two 1 pipe 3 bucket 0 behind 1 mixer 1 truck 0"
  expect totals(tab) == ["1 known by ear", "1 of 27 known by ear", "1"]
}

test "a fourth ear credit isn't news, and shows as three" {
  tab = resume(workers.listening_to(longest, ladder_yard, 3))
  for _ in 0..3 { carry(tab, "short ladder", "in front of the scaffold") }
  tab.click("Check")
  expect praise(tab).size == 5 and praise(tab).all(line => line.ends_with(" ★ +1 by ear"))
  expect ear_credits(tab).starts_with("one 3 two 3 three 3 four 3")
}

test "a listener with every star knows every word only once the 27th is known by ear" {
  var worker = workers.listening_to(longest, ladder_yard, 2)
  workers.give_ear_credit(edit worker, scored_words.filter(word => word != :thing(:ladder)))
  (stays_blank, is_listening, known, said) = each(
    (false, true, 26, "You can read every word!"),
    (true, true, 27, "You know every word!"),
    (false, false, 26, "You know every word!"),
  )

  if not stays_blank { worker.apply(:open_blank(:thing(:ladder))) }
  worker.apply(:set_listening(is_listening))
  tab = resume(worker)
  for _ in 0..3 { carry(tab, "short ladder", "in front of the scaffold") }
  tab.click("Check")
  expect tab.texts(css(".score, .ear-score")) == ["★ 27 / 27", "{known} known by ear"]
  expect headline(tab) == said
}

test "the longest praise fits its strip, and the strip fits the window" {
  tab = resume(workers.listening_to(longest, ladder_yard, 2))
  (width, height) = each((1280, 720), (390, 800), (360, 640), (800, 360))
  tab.resize(width, height)
  for _ in 0..3 { carry(tab, "short ladder", "in front of the scaffold") }
  tab.click("Check")
  expect praise(tab).last() == "Now known by ear: three, short, ladder, in front of, scaffold"
  (strip, text) = (measure(tab, "footer"), measure(tab, ".praise > *"))
  expect strip.contains(text) and text.is_clear_of(measure(tab, ".controls"))
  expect strip.bottom <= F64(height)
}

test "an opened blank stays open after a reload, and earns ordinary credit unless it's looked up" {
  tab = open_scene()
  tab.click(nth_word(5))
  tab.reload()
  expect written(tab) == "Put _ short _ behind the _" and voiced() == [whole, "behind", whole]
  is_looked_up = each(false, true)
  if is_looked_up { tab.click("behind") }
  deliver_two_pipes(tab)
  expect praise(tab).filter(line => line.starts_with("behind"))
    == if is_looked_up { [] } else { ["behind ★"] }
  expect praise(tab).size == if is_looked_up { 5 } else { 6 }
  expect ear_credits(tab) == "two 1 pipe 3 bucket 0 behind 0 mixer 1 truck 0"
}

test "a mistake on a blank takes its star and its ear credits, and it's written in its next scene" {
  tab = open_scene()
  for _ in 0..2 { carry(tab, "short plank", "behind the mixer") }
  tab.click("Check")
  expect written(tab) == whole and tab.texts(css(".missed")) == ["pipes"]
  expect tab.texts(css(".taken strong")) == ["plank"]
  tab.click("Clear")
  deliver_two_pipes(tab)
  expect praise(tab).is_empty()
  expect ear_credits(tab) == "two 0 bucket 0 behind 0 mixer 0 truck 0"

  tab.click("Next")
  expect word_cards(tab) == "Remember pipe"
  starred = ["two", "behind", "mixer", "truck"]
  said = last_voiced().words().list().map(word => if starred.has(word) { "_" } else { Text(word) })
  expect written(tab) == said.join(" ") and written(tab).contains("pipe")
  expect hardest_words(tab) == ["pipe 1 worker, 1 mistake"]
}

test "a hedge earns ear credits only for the blanks that earn credit" {
  tab = open_scene()
  carry(tab, "short pipe", "in front of the mixer")
  deliver_two_pipes(tab)
  expect tab.texts(css("h1 .earned")) == ["short", "pipes", "mixer"]
  expect tab.texts(css("h1 .missed")) == ["behind"]
  expect ear_credits(tab) == "two 0 pipe 3 bucket 0 mixer 1 truck 0"
}

test "a cover that's lifted opens its blank, and costs that word alone" {
  tab = open_scene()
  tab.click("My words")
  expect tab.count(css(".cover")) == 7
  tab.click("Look up bucket")
  tab.click("Look up mixer")
  tab.click("To the yard")
  expect written(tab) == "Put _ short _ _ the mixer"
  deliver_two_pipes(tab)
  expect praise(tab) == [
    "two ★ +1 by ear",
    "short +1",
    "pipe ★ +1 by ear",
    "behind ★ +1 by ear",
    "Now known by ear: pipe",
  ]
}

fn expect_ordinary_credit_alone(tab: BrowserTab) {
  deliver_two_pipes(tab)
  expect praise(tab) == ["two ★", "short +1", "pipe ★", "behind ★", "mixer ★"]
  expect ear_credits(tab) == "two 0 pipe 2 bucket 0 behind 0 mixer 0 truck 0"
}

test "after muting, a right answer earns ordinary credit alone, and later scenes have blanks" {
  tab = open_scene()
  tab.click("Mute")
  tab.click("Mute")
  tab.click("Listen")
  expect written(tab) == whole
  expect_ordinary_credit_alone(tab)
  expect_blanks_again(tab)
}

test "it's the same with a voice that fails or is silent" {
  Voice.first = each(:broken, :silent)
  tab = resume(workers.listening())
  wait(3100ms)
  expect written(tab) == whole
  expect_ordinary_credit_alone(tab)
  Voice.first = :talking
  expect_blanks_again(tab)
}

// Most of this worker's words have no star, so this plays on until a starred one is said.
fn expect_blanks_again(tab: BrowserTab) {
  tab.click("Next")
  while not ["two", "pipe", "behind", "mixer", "bucket", "truck"].any(
    it => last_voiced().contains(it)
  ) {
    obey_voice(tab)
    tab.click("Next")
  }

  expect written(tab).contains("_")
}

test "a lucky answer before the voice has begun earns no ear credit" {
  Voice.first = :silent
  tab = open_scene()
  expect_ordinary_credit_alone(tab)
}

test "saying one word doesn't count as saying the instruction, though Listen then does" {
  Voice.first = :silent
  tab = open_scene()
  Voice.first = :finished
  tab.click(nth_word(5))
  wait(1m)
  expect written(tab) == "Put _ short _ behind the _"
  if each(false, true) { return expect_ordinary_credit_alone(tab) }
  tab.click("Listen")
  deliver_two_pipes(tab)
  expect ear_credits(tab) == "two 1 pipe 3 bucket 0 behind 0 mixer 1 truck 0"
}

fn open_saved_reader() -> BrowserTab {
  tab = resume_record(old_saves.before_blanks)
  expect tab.texts(css(".score, .ear-score")) == ["★ 27 / 27", "0 known by ear"]
  expect written(tab) == "Put four big cones on the truck"
  for _ in 0..3 { carry(tab, "big cone", "on the truck") }
  tab.click("Check")
  expect praise(tab) == ["four ★", "big ★", "cone ★", "on ★", "truck ★"]
  tab
}

test "a worker who was saved with every star comes to know them all by ear, just by listening" {
  set_time_limit(5m)
  tab = open_saved_reader()
  for _ in 0..165 {
    tab.click("Next")
    expect written(tab).replace("_ ", "") == "Put the _"
    obey_voice(tab)
    if tab.texts(css(".ear-score")) == ["27 known by ear"] { break }
    expect headline(tab) == "You can read every word!"
  }

  expect headline(tab) == "You know every word!"
  expect totals(tab) == ["27 known by ear", "27 of 27 known by ear", "27"]
}

test "with listening turned off by the office, they see no blank and earn no ear credit" {
  tab = open_saved_reader()
  go_to_office(tab)
  tab.click("Listening for Jomar")
  go_from_office_to_yard(tab, "Jomar")
  for _ in 0..5 {
    tab.click("Next")
    expect written(tab) == last_voiced()
    obey_voice(tab)
  }

  expect ear_credits(tab).words().list().count(it => it == "0") == 27
}
