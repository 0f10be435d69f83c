// A tab that only follows another's play says nothing, and opens no blank.
import test_tabs { BrowserTab, css, open_tab, wait }
import ./drill/voice { Voice }
import ./pages {
  Stage, Talker, carry, last_voiced, obey_voice, order_in, record_of, resume, store_record,
  stored_record, voiced, written,
}
import ./rules/learner { Learner }
import ./rules/words { scored_words }
import ./rules/workers

with test_tabs, Voice = Talker {}

// Someone who has just finished a scene, and has every star. Only "pipe" isn't known by ear, so
// it's a blank in their next scene.
fn about_to_hear_pipe() -> Learner {
  var worker = workers.reader(1)
  for _ in 0..3 {
    workers.give_ear_credit(edit worker, scored_words.filter(word => word != :thing(:pipe)))
  }

  workers.answer_right(edit worker)
  worker
}

fn has_only_blanks(tab: BrowserTab) -> Bool { written(tab).replace("_ ", "") == "Put the _" }

test "a forgotten tab doesn't say the next instruction, and its blanks earn ear credit" {
  forgotten = resume(about_to_hear_pipe())
  if each(false, true) { forgotten.hide() }
  tab = open_tab(forgotten.address())
  tab.click("Next")
  wait(4s)
  forgotten.show()
  expect voiced().size == 1 and last_voiced().contains("pipe")
  expect has_only_blanks(tab) and has_only_blanks(forgotten)

  obey_voice(tab)
  expect tab.texts(css(".praise li")).has("pipe ★ +1 by ear")
}

test "Next speaks in whichever tab it's pressed, and so do Listen, a word and a reload" {
  first = resume(about_to_hear_pipe())
  second = open_tab(first.address())
  second.click("Next")
  obey_voice(second)
  first.click("Next")
  wait(4s)
  expect voiced().size == 2 and has_only_blanks(second)

  instruction = last_voiced()
  second.click("Listen")
  second.click("the")
  second.reload()
  expect voiced()[2..] == [instruction, "the", instruction]
}

test "a voice that fails in the tab where Next is pressed opens that scene's blanks in both" {
  first = resume(about_to_hear_pipe())
  second = open_tab(first.address())
  second.click("Next")
  obey_voice(second)
  Voice.first = :broken
  first.click("Next")
  expect written(first) == last_voiced() and written(second) == last_voiced()
}

test "Mute opens the blanks from a tab that was following, and so does playing there while muted" {
  follower = resume(about_to_hear_pipe())
  tab = open_tab(follower.address())
  tab.click("Next")
  tab.close()
  if each(false, true) {
    follower.click("Mute")
  } else {
    follower.store(:local, "muted", "true")
    expect has_only_blanks(follower)
    order = order_in(last_voiced())
    carry(follower, "{order.size} {order.thing}", order.place)
  }

  expect voiced() == [written(follower)]
}

test "a step in My words doesn't stop a tab from following" {
  follower = resume(about_to_hear_pipe())
  tab = open_tab(follower.address())
  follower.click("My words")
  tab.click("Next")
  tab.close()
  follower.click("Look up pipe")
  before = stored_record(follower)
  follower.store(:local, "muted", "true")
  wait(4s)
  expect stored_record(follower) == before and follower.count(css(".cover")) == 26

  // Opening a screen does.
  follower.click("To the yard")
  expect written(follower) == last_voiced()
}

table Screen | query: Str {
  drill      | "screen=drill&worker=jomar"
  words      | "screen=words&worker=jomar"
  office     | "screen=office"
  gate       | "screen=gate"
}

// What may go on around a tab that nobody touches.
type Happening = deal | hear | answer | mute(Bool) | hide | show | voice(Stage)
type Happenings = List<Happening> where it.size <= 6

// The test itself plays the other tab, so any call of the voice or change to the record is this
// one's.
test "a tab that's left alone says nothing and saves nothing, whatever is dealt elsewhere" (
  screen: Screen,
  stage: Stage,
  happenings: Happenings,
) {
  set_time_limit(2m)
  Voice.first = stage
  var worker = about_to_hear_pipe()
  tab = resume(worker)
  tab.visit("/?{screen.query}")
  for happening in [Happening.deal] + happenings {
    match happening {
      :deal => workers.go_on(edit worker)
      :hear => worker.apply(:hear)
      :answer => workers.answer_right(edit worker)
      :mute(is_muted) => tab.store(:local, "muted", "{is_muted}")
      :hide => tab.hide()
      :show => tab.show()
      :voice(now) => Voice.stage = now
    }

    store_record(tab, record_of(worker))
    wait(4s)
    expect stored_record(tab) == record_of(worker)
    expect voiced().is_empty()
  }
}
