// The office chooses a worker's next word.
import test_tabs { BrowserTab, css, open_tab }
import ../art/boxes { measure }
import ../drill/voice { Voice }
import ../old_saves/old_saves
import ../pages {
  Talker, carry, enroll, go_from_office_to_yard, go_to_office, last_voiced, obey_voice, resume,
  resume_record, sentence, start, store_record, stored_record, word_cards, written,
}
import ../rules/instruction { Instruction }
import ../rules/workers

with test_tabs, Voice = Talker {}

const list = "Teach next for Jomar"

fn offered(tab: BrowserTab) -> List<Text> { tab.texts(css("[aria-label='{list}'] option")) }

// What each worker's list shows.
fn choices(tab: BrowserTab) -> List<Text> {
  tab.texts(css("[aria-label^='Teach next'] option:checked"))
}

fn open_office() -> BrowserTab { open_tab("/?screen=office") }

// Presses Next, and returns the strip's card.
fn next_card(tab: BrowserTab) -> Text {
  tab.click("Next")
  word_cards(tab)
}

// Answers the scene in progress, and each after it until one has a card.
fn play_to_card(tab: BrowserTab) -> Text {
  obey_voice(tab)
  card = next_card(tab)
  if card.is_empty() { play_to_card(tab) } else { card }
}

test "a chosen word comes next as any new word does, and the course then goes on" {
  tab = start()
  obey_voice(tab)
  go_to_office(tab)
  tab.type(list, "ladder")
  go_from_office_to_yard(tab, "Jomar")
  expect next_card(tab) == "New word ladder" and sentence(tab) == "Ladder"
  expect tab.count(css(".word-picture[data-word=ladder]")) == 1
  expect tab.texts(css(".hint")) == ["hagdan"]
  obey_voice(tab)
  expect tab.is_visible("Good job!") and tab.count(css(".praise li")) == 0

  go_to_office(tab)
  expect choices(tab) == ["Usual order"]
  expect offered(tab).size == 26 and not offered(tab).has("ladder")
  tab.click("Jomar")
  expect tab.texts(css("li strong")) == ["pipe", "ladder"]
  tab.click("To the yard")
  expect next_card(tab) == "" and play_to_card(tab) == "New word bucket"
}

test "choosing leaves the scene in progress as it is, for a worker who was saved before" {
  tab = resume_record(old_saves.before_teach_next)
  expect written(tab) == "Put _ long planks in front of the truck"
  expect tab.texts(css(".score, .ear-score")) == ["★ 6 / 27", "4 known by ear"]
  before = tab.screen()
  office = open_office()
  expect choices(office) == ["Usual order"]
  office.type(list, "cabin")
  expect tab.screen() == before
  tab.reload()
  expect tab.screen() == before
  expect tab.attribute("in front of the truck", "aria-description") == "long plank, long plank"

  tab.click("Check")
  expect choices(office) == ["cabin"]
  expect next_card(tab) == "New word cabin"
  expect choices(office) == ["Usual order"] and not offered(office).has("cabin")
  starred = ["pipe", "pipes", "bucket", "buckets", "one", "two", "behind"]
  said = last_voiced().words().list().map(word => if starred.has(word) { "_" } else { Text(word) })
  expect written(tab) == said.join(" ")
  expect written(tab).starts_with("Put _ ") and written(tab).ends_with(" the cabin")
  expect play_to_card(tab) == "New word three"
}

test "an owed scene goes first, and the chosen word comes while the owed one rests" {
  tab = start()
  expect play_to_card(tab) == "New word bucket" and sentence(tab) == "Bucket"
  obey_voice(tab)
  expect next_card(tab) == "" and sentence(tab) == "Pipe"
  carry(tab, "big bucket", "on the mat")
  tab.click("Check")
  tab.click("Clear")
  obey_voice(tab)

  office = open_office()
  office.type(list, "five")
  expect next_card(tab) == "Remember pipe" and choices(office) == ["five"]
  obey_voice(tab)
  expect next_card(tab) == "New word five" and choices(office) == ["Usual order"]
  obey_voice(tab)
  expect next_card(tab) == "" and sentence(tab) == "Five pipes"
  expect tab.is_visible("Store: big bucket")
}

test "the list keeps its word while one that it needs is brought in" {
  tab = start()
  office = open_office()
  office.type(list, "under")
  expect play_to_card(tab) == "New word bench" and sentence(tab) == "Pipe → bench"
  expect choices(office) == ["under"] and not offered(office).has("bench")
  expect play_to_card(tab) == "New word under" and sentence(tab) == "Pipe under bench"
  expect choices(office) == ["Usual order"]
}

test "a landmark that comes before any place word is written with an arrow, and said without it" {
  tab = start()
  open_office().type(list, "mixer")
  expect play_to_card(tab) == "New word mixer"
  expect sentence(tab) == "Pipe → mixer" and last_voiced() == "Pipe, mixer"
}

test "each worker's choice is their own, is saved, and can be changed or cleared" {
  tab = resume_record(old_saves.before_teach_next)
  tab.click("Check")
  twin = stored_record(tab).replace("jomar", "zaid").replace("Jomar", "Zaid")
  store_record(tab, twin, id: "zaid")
  go_to_office(tab)
  tab.type(list, "bag")
  tab.type(list, "chain")
  expect choices(tab) == ["chain", "Usual order"]
  tab.type("Teach next for Zaid", "bag")
  tab.reload()
  expect choices(tab) == ["chain", "bag"]
  tab.type("Teach next for Zaid", "Usual order")
  tab.reload()
  expect choices(tab) == ["chain", "Usual order"]

  go_from_office_to_yard(tab, "Jomar")
  expect next_card(tab) == "New word chain" and play_to_card(tab) == "New word three"
  go_to_office(tab)
  go_from_office_to_yard(tab, "Zaid")
  expect next_card(tab) == "" and play_to_card(tab) == "New word three"
}

test "the list offers the scored words that haven't been met, in the course's order" {
  tab = resume(workers.meeting(:landmark(:scaffold)))
  go_to_office(tab)
  expect offered(tab) == ["Usual order", "bag", "five", "chain", "cabin"]
}

test "a worker who has met all 29 has no word to choose" {
  tab = resume(workers.meeting(:landmark(:cabin)))
  go_to_office(tab)
  expect offered(tab) == ["Usual order"]
}

test "the list can be reached and used by the keys alone, on a desk and on a phone" {
  tab = resume(workers.meeting(:landmark(:scaffold)))
  (width, height) = each((1280, 800), (390, 800))
  tab.resize(width, height)
  tab.visit("/?screen=office")
  for _ in 0..30 {
    if not tab.is_focused(list) { tab.press("tab") }
  }

  box = measure(tab, "[aria-label='{list}']")
  expect tab.is_focused(list) and not tab.overflows_horizontally(css("html"))
  expect 0.0 <= box.left and box.right <= F64(width) and box.width() > 100.0
  for word in ["bag", "five"] {
    tab.press("down")
    expect tab.is_focused(list) and choices(tab) == [word]
  }

  tab.reload()
  expect choices(tab) == ["five"]
}

test "the whole table still fits a desk, with a long name and several words mixed up" {
  var worker = workers.listening()
  workers.answer(edit worker, Instruction {
    number: :one,
    size: :short,
    thing: :plank,
    relation: :in_front_of,
    landmark: :truck,
  })

  tab = resume(worker)
  tab.resize(1280, 800)
  tab.click("Change worker")
  enroll(tab, "Venkatanarasimha Subramaniam", "Bengali")
  go_to_office(tab)
  expect tab.is_visible("pipe, two, mixer, behind")

  // The table's edge is a little outside the heading's, so that its text lines up with that.
  expect measure(tab, "tbody button").right <= measure(tab, "hgroup").right + 12.0
}
