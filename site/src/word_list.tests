import test_tabs { BrowserTab, css, open_tab }
import ./drill/voice { Voice }
import ./pages {
  Silence, Talker, carry, carry_out, finish_scenes, go_to_office, nth_word, read_order, resume,
  sentence, start, written,
}
import ./rules/workers

with test_tabs, Voice = Silence {}

// Each word that has been met, with what the page says of it.
fn tiles(tab: BrowserTab) -> List<Text> {
  statuses = tab.texts(css("li:has(strong) small"))
  words = tab.texts(css("li strong"))
  List.filled_by(words.size, index => "{words[index]}: {statuses[index]}")
}

test "the list shows the words that have been met, and hides the rest" {
  tab = start()
  finish_scenes(tab, 3)
  tab.click("My words")
  expect tiles(tab) == ["one: 0 of 3", "pipe: 1 of 3", "bucket: 0 of 3"]
  expect tab.count(css("[data-standing=unmet]")) == 26
  expect tab.is_visible("0 of 27 words learned") and tab.count(css(".floor")) == 0
}

test "a misunderstood word is listed with what it was taken for" {
  tab = start()
  finish_scenes(tab, 1)
  carry(tab, "long pipe", "on the mat")
  tab.click("Check")
  tab.click("My words")
  expect tiles(tab) == ["pipe: 0 of 3", "bucket: Taken for “pipe”"]
  tab.click("To the yard")
  expect tab.texts(css(".missed")) == ["Bucket"]
}

test "the tower has a floor for each word that's learned" {
  tab = start()
  finish_scenes(tab, 12)
  tab.click("My words")
  learned = tiles(tab).count(tile => tile.ends_with("★ Learned"))
  expect learned > 1 and tab.count(css(".floor")) == learned
  expect tab.is_visible("{learned} of 27 words learned")
  expect tab.texts(css(".score")) == ["★ {learned} / 27"]
}

test "a worker can change their own language" {
  tab = start()
  tab.click("My words")
  tab.type("My language", "Arabic")
  expect tab.texts(css(".hint")) == ["ماسورة"]
}

fn pictured(tab: BrowserTab) -> List<Text> { tab.texts(css("li:has(.word-picture) strong")) }

fn hints(tab: BrowserTab) -> List<Text> { tab.texts(css(".hint")) }

// The third scene is "Pipe", and it's the first that can earn any credit.
fn in_third_scene() -> BrowserTab {
  tab = start()
  finish_scenes(tab, 2)
  expect sentence(tab) == "Pipe"
  tab
}

// Goes back to the yard and answers right. Returns what that earned.
fn answer(tab: BrowserTab) -> Text {
  tab.click("To the yard")
  carry_out(tab, read_order(tab))
  expect tab.is_visible("Good job!")
  tab.texts(css(".praise li")).join(", ")
}

test "a word that can earn credit has no picture or hint until its scene is done" {
  tab = in_third_scene()
  tab.click("My words")
  expect tiles(tab) == ["pipe: 0 of 3", "bucket: 0 of 3"]
  expect pictured(tab) == ["bucket"] and hints(tab) == ["timba"]
  expect answer(tab) == "pipe +1"
  tab.click("My words")
  expect pictured(tab) == ["pipe", "bucket"] and hints(tab) == ["tubo", "timba"]
}

test "tapping a cover, or using the keys, looks the word up, and a reload doesn't undo that" {
  tab = in_third_scene()
  tab.click("My words")
  key = each("", "enter", "space")
  if key.is_empty() { tab.click("Look up pipe") } else { tab.press_in("Look up pipe", key) }
  expect pictured(tab) == ["pipe", "bucket"] and hints(tab) == ["tubo", "timba"]
  expect tab.is_focused(css("li:has([data-word=pipe])"))
  tab.reload()
  expect hints(tab) == ["tubo", "timba"]
  expect answer(tab) == ""
}

test "a piece in the wrong place doesn't lift the cover, since it can still be taken back" {
  tab = in_third_scene()
  carry(tab, "big bucket", "on the mat")
  tab.click("My words")
  expect pictured(tab) == ["bucket"]
}

test "My words in a second tab follows the drill, and a look there counts in the first" {
  tab = start()
  other = open_tab(tab.address())
  other.click("My words")
  expect pictured(other) == ["pipe"]
  finish_scenes(tab, 2)
  expect pictured(other) == ["bucket"]
  other.click("Look up pipe")
  carry_out(tab, read_order(tab))
  expect tab.is_visible("Good job!") and tab.count(css(".praise li")) == 0
}

test "a new word isn't covered, since the drill has shown it" {
  tab = start()
  finish_scenes(tab, 3)
  unnamed = if read_order(tab).thing == "pipe" { "bucket" } else { "pipe" }
  tab.click("My words")
  expect pictured(tab) == ["one", unnamed]
  expect hints(tab) == ["isa", if unnamed == "pipe" { "tubo" } else { "timba" }]
}

test "nothing is covered after a wrong answer" {
  tab = in_third_scene()
  carry(tab, "big bucket", "on the mat")
  tab.click("Check")
  tab.click("My words")
  expect pictured(tab) == ["pipe", "bucket"] and hints(tab) == ["tubo", "timba"]
}

test "the office's look at a worker's words costs them nothing" {
  tab = in_third_scene()
  go_to_office(tab)
  tab.click("Jomar")
  expect pictured(tab) == ["bucket"]
  expect answer(tab) == "pipe +1"
}

fn covered(tab: BrowserTab) -> List<Text> { tab.texts(css("li:has(.cover) strong")) }

test "every starred word is covered while a blank remains, and no longer" with Voice = Talker {} {
  tab = resume(workers.listening())
  for position in [2, 4, 5] { tab.click(nth_word(position)) }
  tab.click("My words")
  expect covered(tab) == ["two", "short", "pipe", "bucket", "behind", "mixer", "truck"]
  expect pictured(tab).size == 29 - 7 and hints(tab).size == 29 - 7

  tab.click("Look up bucket")
  tab.reload()
  expect covered(tab) == ["two", "short", "pipe", "behind", "mixer", "truck"]
  tab.click("Look up mixer")
  expect covered(tab) == ["two", "short", "pipe", "behind"]
}

test "the Listening switch starts on, and turning it off opens the blanks and deals no more"
    with Voice = Talker {} {
  tab = resume(workers.listening())
  tab.click("My words")
  expect tab.is_checked("Listening")
  if each(false, true) {
    tab.click("Listening")
  } else {
    go_to_office(tab)
    expect tab.is_checked("Listening for Jomar")
    tab.click("Listening for Jomar")
    tab.click("Jomar")
  }

  tab.reload()
  expect not tab.is_checked("Listening")
  expect covered(tab) == ["two", "short", "pipe", "behind", "mixer"]
  tab.click("To the yard")
  for _ in 0..8 {
    expect not written(tab).contains("_")
    finish_scenes(tab, 1)
  }
}
