// Watches the screen while a worker wanders about, and compares what they saw with what they earn.
import test_tabs { BrowserTab, css }
import ./drill/voice { Voice }
import ./hints/sheet
import ./pages {
  Order, Talker, carry, carry_out, go_to_office, last_voiced, nth_word, order_in, resume, sentence,
}
import ./rules/learner { Learner }
import ./rules/words { Thing, Word, scored_words }
import ./rules/workers

type Position = Int where 0 <= it < 5

type Action =
  | open_my_words
  | open_from_office
  | tap_in_sentence(Position)
  | tap_in_my_words(Position)
  | reload
  | answer_wrong

// What's done in a scene before it's answered right.
type Actions = List<Action> where it.size <= 5
type Scenes = List<Actions> where 1 <= it.size <= 3
type HeadStart = Int where 0 <= it <= 60

const hints = sheet.starter()

// Opens the drill for a worker who has done some scenes right. The rules play those, for speed.
fn start_after(scenes: HeadStart) -> BrowserTab {
  var played = Learner(scenes)
  for seed in 0..scenes { workers.go_on(edit played, seed: seed) }
  resume(played)
}

// Those of the words whose picture or hint is anywhere on the screen.
fn on_show(tab: BrowserTab, words: [Word]) -> List<Word> {
  words.filter(word => {
    tab.count(css(".word-picture[data-word='{word.text()}']")) > 0
      or tab.is_visible(hints.hint("Tagalog", word) else panic("every word has a hint"))
  })
}

fn words_in(text: Str) -> List<Word> {
  said = " {text.lower_ascii().replace(",", "")} "
  scored_words.filter(word => said.contains(" {word.text()} ") or said.contains(" {word.text()}s "))
}

fn praised(tab: BrowserTab, selector: Str) -> List<Text> {
  tab.texts(css(selector)).map(it => Text(it.replace(" +1 by ear", "").cut_last(' ').0)).sorted()
}

fn leave_my_words(tab: BrowserTab) {
  if tab.is_visible("To the yard") { tab.click("To the yard") }
}

fn act(tab: BrowserTab, action: Action, asked: [Word], order: Order) {
  match action {
    :open_my_words => tab.click("My words")
    :open_from_office => {
      go_to_office(tab)
      tab.click("Jomar")
    }
    :tap_in_sentence(position) => {
      leave_my_words(tab)
      tab.click(nth_word(position % tab.count(css("h1 button")) + 1))
    }
    :tap_in_my_words(position) => {
      tab.click("My words")
      cover = "Look up {asked[position % asked.size].text()}"
      if tab.is_visible(cover) { tab.click(cover) }
    }
    :reload => tab.reload()
    :answer_wrong => {
      leave_my_words(tab)
      others = Thing.all.filter(thing => thing.name != order.thing)
      pieces = others.flat_map(thing => ["long {thing.name}", "big {thing.name}"])
      piece = pieces.first_where(it => tab.is_visible("Store: {it}")) else panic("there's a decoy")
      carry(tab, piece, order.place)
      tab.click("Check")
      tab.click("Clear")
    }
  }
}

test "a first answer earns just the words that were never shown, and by ear those never written" (
  has_voice: Bool,
  head_start: HeadStart,
  scenes: Scenes,
) with test_tabs, Voice = Talker {} {
  set_time_limit(2m)
  if not has_voice { Voice.first = :broken }
  tab = start_after(head_start)
  for actions in scenes {
    (asked, order) = (words_in(last_voiced()), order_in(last_voiced()))
    var unwritten = asked.filter(word => not words_in(sentence(tab)).has(word))
    expect has_voice or unwritten.is_empty()
    var unaided = asked.filter(word => not on_show(tab, [word]).has(word))
    for action in actions {
      act(tab, action, asked, order)
      shown = on_show(tab, asked)
      in_writing = words_in(sentence(tab))
      unwritten.retain(word => not in_writing.has(word) and not shown.has(word))

      // Opening My words gives nothing away, and holds back nothing that can't earn.
      if action is :open_my_words | :open_from_office {
        expect shown == asked.filter(word => not unaided.has(word))
      }

      unaided.retain(word => action != :answer_wrong and not shown.has(word))
    }

    leave_my_words(tab)
    carry_out(tab, order)
    expect praised(tab, ".praise li") == unaided.map(word => word.text()).sorted()
    expect praised(tab, ".praise li:has(.by-ear)") == unwritten.map(word => word.text()).sorted()
    tab.click("Next")
  }
}
