import test_tabs { BrowserTab, css }
import ./voice { Voice }
import ../pages {
  Order, Silence, carry, carry_out, finish_scenes, on_mat, read_order, resume, sentence, start,
  word_cards,
}
import ../rules/instruction { Instruction }
import ../rules/judge { Mistake }
import ../rules/samples { busy_yard, long_pipe, short_pipe, two_short_pipes }
import ../rules/scene { Piece, Scene }
import ../rules/workers

with test_tabs, Voice = Silence {}

test "the first scene asks for a pipe, and has four full piles" {
  tab = start()
  expect sentence(tab) == "Pipe"
  expect tab.count(css(`[aria-label="Store: long pipe"] .piece`)) == 6
  expect tab.count(css(".pile .piece")) == 24
}

test "a piece can be dragged to the mat, and back to the store" {
  tab = start()
  tab.drag("Store: long pipe", "on the mat")
  expect on_mat(tab) == "long pipe" and tab.count(css(".pile .piece")) == 23
  expect tab.count(css(".held")) == 0
  tab.drag(css(".patch .piece"), "Store: short pipe")
  expect on_mat(tab) == "" and tab.attribute("Store: long pipe", "aria-description") == "6 left"
}

test "two taps move a piece, and so do the keys" {
  tab = start()
  tab.click("Store: long pipe")
  tab.click("on the mat")
  tab.press_in("Store: short pipe", "enter")
  tab.press_in("on the mat", "space")
  expect on_mat(tab) == "long pipe, short pipe"
}

test "two taps move a piece after Clear, though one in the yard had been picked up" {
  tab = start()
  carry(tab, "long pipe", "on the mat")
  tab.click(css(".patch .piece"))
  tab.click("Clear")
  tab.click("Store: short pipe")
  tab.click("on the mat")
  expect on_mat(tab) == "short pipe"
}

test "Escape lets go of a piece that the keys have lifted" {
  tab = start()
  tab.press_in("Store: long pipe", "enter")
  expect tab.count(css(".held")) == 1
  tab.press("escape")
  expect tab.count(css(".held")) == 0
  tab.press_in("on the mat", "enter")
  expect on_mat(tab) == "" and tab.is_disabled("Check")
}

test "a touch that the browser cancels leaves the piece in the store" {
  tab = start()
  tab.finger_down("Store: long pipe", 40.0, 40.0)
  tab.finger_move("on the mat", 40.0, 40.0)
  expect tab.count(css(".dragged")) == 1 and tab.count(css(".aimed")) == 1
  tab.cancel_touch()
  expect tab.count(css(".dragged")) == 0 and on_mat(tab) == ""
}

test "a right answer is praised, and Next brings the second word" {
  tab = start()
  expect tab.is_disabled("Check") and tab.texts(css(".word-card strong")) == ["pipe"]
  carry(tab, "long pipe", "on the mat")
  tab.double_click("Check")
  expect tab.is_visible("Good job!") and tab.is_focused("Next")
  tab.press("enter")
  expect sentence(tab) == "Bucket" and on_mat(tab) == ""
}

test "a wrong answer shows the word beside what it was taken for, until it's mended" {
  tab = start()
  carry(tab, "long pipe", "on the mat")
  tab.click("Check")
  tab.click("Next")
  carry(tab, "short pipe", "on the mat")
  tab.click("Check")
  expect tab.texts(css(".missed")) == ["Bucket"]
  expect tab.texts(css(".asked strong")) == ["bucket"]
    and tab.texts(css(".taken strong")) == ["pipe"]
  expect tab.texts(css(".hint")) == ["timba", "tubo"]

  tab.click("Clear")
  carry(tab, "small bucket", "on the mat")
  tab.click("Check")
  expect tab.is_visible("Good job!") and tab.count(css(".missed")) == 0
  tab.click("Next")
  expect sentence(tab) == "Bucket" and tab.is_visible("Remember")
  expect tab.texts(css(".hint")) == ["timba"]
}

test "with too few pipes and a stray chain, the number alone is marked, and recorded" {
  stock: List<Piece> = [short_pipe, long_pipe, Piece { thing: :chain, scale: :greater }]
  yard = Scene { stock, landmarks: [:mixer, :truck] }
  tab = resume(workers.facing(two_short_pipes.swap_in(:landmark(:truck)), yard))
  carry(tab, "short pipe", "behind the truck")
  carry(tab, "long chain", "in front of the mixer")
  tab.click("Check")
  expect tab.texts(css(".missed")) == ["two"] and tab.texts(css(".taken strong")) == ["one"]

  tab.click("My words")
  expect tab.texts(css("[data-standing=mixed_up] strong")) == ["two"]
  expect tab.texts(css("[data-standing=mixed_up] small")) == ["Taken for “one”"]
}

test "six pipes for two mark the number alone, which is taken for no word" {
  tab = resume(workers.facing(two_short_pipes, busy_yard))
  carry_out(tab, Order { ..read_order(tab), count: 6 })
  expect tab.texts(css(".missed")) == ["two"] and word_cards(tab) == "✓ I said two"

  tab.click("My words")
  expect tab.texts(css("[data-standing=mixed_up] :is(strong, small)")) == ["two", "Mixed up"]
  tab.click("To the yard")
  expect next_reminder(tab) == "Remember two"
}

test "a word that's wrong in every scene gets its hinted scene, though another is owed one too" {
  set_time_limit(2m)
  tab = start()
  while not sentence(tab).starts_with("Put") { finish_scenes(tab, 1) }
  number = tab.texts(css("h1 button"))[1]

  // The number is wrong just this once, but "behind" is taken for "in front of" every time.
  carry_out(tab, Order { ..read_order(tab), count: 3, place: "in front of the mixer" })
  var hinted = List<Text>()
  for _ in 0..4 {
    tab.click("Clear")
    finish_scenes(tab, 1)
    hinted.push(tab.texts(css(".word-card strong")).join(""))
    carry_out(tab, Order { ..read_order(tab), place: "in front of the mixer" })
  }

  expect hinted == [number, "behind", "behind", "behind"]
}

// "One pipe behind the mixer", with "Remember: one". "Behind" is owed its hint too.
fn remember_one() -> BrowserTab {
  said = Instruction { ..two_short_pipes, says_put: false, number: :one, size: none }
  owed: List<Mistake> = [
    Mistake { word: :number(:one), taken_for: :number(:two) },
    Mistake { word: :relation(:behind), taken_for: :relation(:in_front_of) },
  ]

  tab = resume(workers.reminded(said, busy_yard, owed))
  expect sentence(tab) == "One pipe behind the mixer" and word_cards(tab) == "Remember one"
  tab
}

// Mends the answer, and returns the word card that the next scene starts with.
fn next_reminder(tab: BrowserTab) -> Text {
  if tab.is_enabled("Clear") { tab.click("Clear") }
  finish_scenes(tab, 1)
  word_cards(tab)
}

test "a word that's right in its hinted scene loses the hint, though another word is wrong" {
  tab = remember_one()
  for _ in 0..3 {
    order = read_order(tab)
    carry_out(tab, Order { ..order, place: order.place.replace("behind", "in front of") })
    expect next_reminder(tab) == "Remember behind"
  }

  expect next_reminder(tab) == "" and sentence(tab).starts_with("Put one ")
}

test "a word that's wrong in its hinted scene keeps the hint" {
  tab = remember_one()
  carry_out(tab, Order { ..read_order(tab), count: 2, place: "in front of the mixer" })
  expect next_reminder(tab) == "Remember behind"
  expect next_reminder(tab) == "Remember one"
}

test "someone who does just what each sentence says learns all 27 words, meeting one at a time" {
  set_time_limit(5m)
  tab = start()
  var seen = Set<Text>()
  for _ in 0..100 {
    said = tab.texts(css("h1 button"))
      .map(word => word.lower_ascii().strip_suffix("s") else word.lower_ascii())
    new_words = said.filter(word => not seen.has(word))
    expect new_words.size == Int(tab.is_visible("New word"))
    for word in new_words { seen.add(word) }

    carry_out(tab, read_order(tab))
    if tab.is_visible("You can read every word!") { break }
    expect tab.is_visible("Good job!")
    tab.click("Next")
  }

  expect tab.texts(css(".score")) == ["★ 27 / 27"] and seen.size == 29
}

test "the third scene earns its word a credit, unless the word is looked up" {
  tab = start()
  finish_scenes(tab, 2)
  expect sentence(tab) == "Pipe" and tab.count(css(".hint")) == 0
  is_looked_up = each(false, true)
  if is_looked_up {
    tab.click("Pipe")
    expect tab.texts(css(".hint")) == ["tubo"]
  }

  carry_out(tab, read_order(tab))
  expect tab.is_visible("Good job!")
  expect tab.texts(css(".praise li")).join("") == if is_looked_up { "" } else { "pipe +1" }
}

test "the drill fits a phone" {
  tab = start()
  tab.resize(360, 640)
  finish_scenes(tab, 10)
  check = tab.bounding_box("Check")
  expect check.y + check.height <= 640.0 and not tab.overflows_horizontally(css("html"))
}

fn suggestion(tab: BrowserTab) -> Text? {
  if tab.count(css(".pointer")) == 0 { none } else { tab.name_of(css(".pointer")) }
}

test "the first scene shows its move, and later ones do only when asked after a mistake" {
  tab = start()
  (_, piece) = (suggestion(tab)?.strip_suffix(" on the mat") else "").cut_text("Put a ")
  carry(tab, piece else "nothing", "on the mat")
  tab.click("Check")
  tab.click("Next")
  expect suggestion(tab) is none and not tab.is_visible("Show me")

  carry(tab, "long pipe", "on the mat")
  tab.click("Check")
  tab.click("Show me")
  expect suggestion(tab) == "Take a long pipe back to the store"
  tab.click("Clear")
  carry(tab, "big bucket", "on the mat")
  expect suggestion(tab) is none
}
