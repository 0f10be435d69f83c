import test_tabs { BrowserTab, css, open_tab }
import ../art/boxes { measure }
import ../pages {
  Talker, blanked, carry, deliver_two_pipes, nth_word, resume, voiced, whole, written,
}
import ../rules/samples { ladder_yard, longest }
import ../rules/words { scored_words }
import ../rules/workers
import ./voice { Voice }

with test_tabs, Voice = Talker {}

// A worker with every star, whose sentence has "in front of" and four other blanks.
fn open_five_blanks() -> BrowserTab {
  var worker = workers.reader(1)
  while worker.round.blanks.size < 5 or not worker.round.blanks.has(:relation(:in_front_of)) {
    workers.go_on(edit worker)
  }

  resume(worker)
}

test "blanks are all alike, to the eye and to a screen reader" {
  tab = open_five_blanks()
  (width, height) = each((1280, 720), (390, 800))
  tab.resize(width, height)
  expect written(tab) == "Put _ _ _ _ the _" and tab.count(css("h1 .blank > svg")) == 5

  boxes = tab.bounding_boxes(css("h1 .blank"))
  expect boxes.all(box => (box.width - boxes[0].width).abs() < 0.1 and box.width > 40.0)
  for position in [2, 3, 4, 5, 7] {
    expect tab.name_of(nth_word(position)) == "Blank: listen, or tap to see the word"
  }

  told = " {tab.name_of(css("h1"))} "
  expect told.starts_with(" Put Blank")
    and scored_words.all(it => not told.contains(" {it.text()} "))
}

// The outline that an element's icon is drawn with.
fn picture(tab: BrowserTab, selector: Str) -> Text {
  tab.attribute(css("{selector} > svg > path"), "d") else panic("it has no picture")
}

test "Listen has a picture of its own and its name where there's room, and the drill still fits" {
  tab = resume(workers.listening_to(longest, ladder_yard, 0))
  on_a_desk = picture(tab, "button.listen")
  (width, height, label) = each((1280, 800, "Listen"), (390, 800, ""), (800, 360, "Listen"))
  tab.resize(width, height)
  expect written(tab) == "Put _ _ _ _ the _" and tab.texts(css("button.listen")) == [label]
  expect picture(tab, "button.listen") == on_a_desk and tab.is_visible(css("button.listen > svg"))
  expect on_a_desk != picture(tab, "h1 .blank:nth-of-type(2)")

  // Muting changes Mute's picture, and writes out the sentence, which is then at its longest.
  for _ in 0..2 {
    expect on_a_desk != picture(tab, "[aria-label=Mute]")
    expect measure(tab, "html, footer").bottom <= F64(height)
    expect not tab.overflows_horizontally(css("html"))
    expect measure(tab, "button.listen").is_clear_of(measure(tab, "h1 button"))
    tab.click("Mute")
  }
}

test "a tap writes a blank's word and says it, and only a second tap shows its meaning" {
  tab = resume(workers.listening())
  expect written(tab) == blanked and tab.has_text(css(".tips"), "Listen, or")
  tab.press_in(nth_word(5), "enter")
  expect written(tab) == "Put _ short _ behind the _" and voiced() == [whole, "behind"]
  expect tab.is_focused("behind") and tab.count(css(".word-picture, .hint")) == 0

  tab.click("behind")
  expect tab.count(css(".word-picture[data-word=behind]")) == 1 and tab.count(css(".hint")) == 1
  expect written(tab) == "Put _ short _ behind the _"
}

test "moving pieces and pressing Listen leave the blanks" {
  tab = resume(workers.listening())
  carry(tab, "short pipe", "behind the mixer")
  tab.click("Clear")
  tab.click("Listen")
  tab.click("Listen")
  expect written(tab) == blanked and voiced() == [whole, whole, whole]
}

test "muting opens the blanks for good, in the yard, in My words or in another tab" {
  tab = resume(workers.listening())
  other = open_tab(tab.address())
  expect written(tab) == blanked and written(other) == blanked

  (pressed, is_in_my_words) = each((tab, false), (tab, true), (other, false))
  if is_in_my_words { tab.click("My words") }
  pressed.click("Mute")
  pressed.click("Mute")
  if is_in_my_words { tab.click("To the yard") }
  expect written(tab) == whole and written(other) == whole
  tab.reload()
  expect written(tab) == whole
}

test "a scene that's resumed or dealt while the sound is muted has no blanks" {
  tab = resume(workers.listening())
  tab.click("Change worker")
  tab.store(:local, "muted", "true")
  tab.click("Jomar")
  expect written(tab) == whole

  deliver_two_pipes(tab)
  tab.click("Next")
  tab.click("Mute")
  expect not written(tab).contains("_") and voiced().size == 1
}
